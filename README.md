# Manuals for Each Elevator
Cuts a master DocBook manual (version 4 or 5) down to each ordered elevator. It renumbers the steps,
updates the references to them, leaves out the lists and sections that the cut has emptied, withholds
any manual that the cut would make unsafe, and reports the passages that no order uses. Python's
xml.etree.ElementTree reads the master, in a sandbox.

## Running it
Building needs Python 3.11 or later and a C compiler. Ship the whole of out/.

    stet release -o out/manuals
    out/manuals example/master.xml example/orders.csv tmp/manuals

That writes tmp/manuals/E-1001.xml and E-1002.xml, and prints:

    E-1001: written
    E-1002: written
    E-1003: WITHHELD
      example/master.xml:12: step "brake" is kept, but warning "drift" on line 6 is cut

    Passages that no order uses:
      example/master.xml:21: phrase for door=swing

The orders are a CSV file with the columns `order`, `drive`, `door` and `controller`. The exit code
is 0 if every manual was written, 1 if any was withheld, 2 for bad input, and 3 if output failed.

## Checking against the catalog
The catalog is a CSV file of the elevators that are built, up to 10,000. A row stands for every
combination of its types, so example/catalog.csv has ten:

    family,drive,door,controller
    Tower,"traction,gearless","center,side","relay,battery"
    Low rise,hydraulic,"side,swing",relay

The check judges each of them as a run would, and writes no file:

    out/manuals --check --catalog example/catalog.csv example/master.xml

It gives each fault once, with a condition for the elevators that have it:

    Elevators: 10, withheld: 4

    Reasons to withhold:
      example/master.xml:12: step "brake" is kept, but warning "drift" on line 6 is cut
        for drive=gearless

Then it lists any spare warnings, passages that no elevator uses and step numbers that can't be
updated. The exit code is 1 if any elevator would be withheld, and otherwise as for a run.

A run can have the catalog too, and then it withholds any order that isn't one of its elevators:

    out/manuals --catalog example/catalog.csv example/master.xml example/orders.csv tmp/manuals

For both, a condition that names a type that the catalog lacks is bad input.

## Marking up the master
| To | Write |
|-|-|
| Tag any element | `condition="drive=traction,gearless"`, for either type |
| Need two options | `condition="drive=hydraulic and door=side"` |
| Accept either of two conditions | `condition="drive=hydraulic and door=side; controller=relay"` |
| Offer alternatives | The same `role="choice:NAME"` on siblings, or tagged steps in a `stepalternatives` |
| Link a `warning`, `caution` or `danger` to a `step` | Put it in the step, or refer from either one to the other |
| Link one to a `procedure` | Put it in the procedure, straight before it, or in its task's `tasksummary` or `taskprerequisites`, and link it to none of its steps. A warning with no other link can also refer to it |
| Say that only some elevators have a procedure's hazard | `role="unlinked"` on the warning |
| Print a step's number | `<xref linkend="ID"/>` or `<link linkend="ID">step 5</link>` |

A manual is withheld, and an earlier copy of it is removed, if:
- it keeps a step or a procedure but loses a warning linked to it, or every part that links them;
- a reference in it points to something that's cut;
- a `citation` in it gives the `abbrev` of one or more bibliography entries, and all of them are cut;
- a set of alternatives leaves none, or more than one;
- the cut leaves a step or the chosen alternative with nothing to say, a warning with no words, or a
  procedure or a `substeps` with no steps;
- it keeps a table's row but loses a cell of it that isn't an alternative;
- it keeps only some of the rows that a cell spans in the master, by `morerows` or `rowspan`;
- there's a catalog, and the order isn't one of its elevators;
- the order has a type that no condition names, though others for that option are named; or
- the master's root element doesn't apply to the elevator.

So if only some elevators have a step's hazard, give them a tagged step or substep with that warning.
Alternative cells need the same spans and column names, and no plain cell between them, or the master
is bad input. NOTES.md has the smaller rules.

## Emptied lists and sections
A list, chapter, appendix or section that has content in the master and none in a manual is left out
with its heading, and so is one that this empties in turn. The outermost is reported:

    G: written
      m.xml:3: section "oil" is left out, since the cut has emptied it

That doesn't change the exit code, and the check doesn't list it. But the reasons to withhold apply
both before and after these are left out. So a reference to one, or into its heading, points to
something that's cut, and a chosen alternative can't be one. Tag the reference for the elevators that
have the content.

## Limits
None of these withholds a manual, and none is reported unless it says so.
- **Warnings that aren't linked** can be cut: one that only stands before a step or in a sidebar, one
  with a paragraph or any other element between it and its procedure (unless it's in the task's
  summary or prerequisites), and any `important`.
- **A shortened warning or step** passes, even if "Before you start:" or a `result` is all that's
  left. Mark the wordings as alternatives to guard against that.
- **A picture with any part left** still says something, even if that's only its `alt`, its
  `textobject` or a `g` that's empty in the master.
- **A list or section with any content left** stays, even if that's an empty `para`, or a list's
  introduction without its items. So does a `listitem` or a `part` whose only content is left out.
- **A misspelled type** in `drive=traction,gearles` drops the passage from gearless manuals, unless
  there's a catalog. A type with no passages of its own still has to be named somewhere, and
  conditions have no "not".
- **A condition that the check prints** is only exact within the catalog, and may hold for an
  elevator that's added later. A `<` in a type's name has to be pasted as `&lt;`.
- **Most misspelled markup** is passed through, so `role="Choice:a"` offers no alternative, and a
  chapter in a mistyped namespace has no steps or warnings.
- **Cells of different sets of alternatives** may stand between each other, so they can swap places
  from one manual to the next. If they name their columns or span rows, that can move other cells.
- **A link in an SVG drawing** isn't checked, nor is a citation that matches no entry. An entry
  that's kept counts even if its `abbrev` is tagged out.
- **"Repeat step 3" in plain text** is printed as it's typed, and reported. "Step two" isn't found,
  even in a link, and nor is the 4 in "steps `<xref/>` to 4".
- **A count in a link to a step** is still updated if it happens to equal the step's number in the
  master, as in "Repeat this step 2 times" for step 2. A link that reads only "step 24V" is updated
  too. Other numbers among such a link's words are printed as they're typed, and reported.
- **"Step 2.a"** is printed in English, whatever the manual's language.
- **A DTD's own entities** aren't read. Most are refused, but one that shares a name with an HTML
  character prints as that, as `&phone;` and `&part;` do.
- **After exit code 2 or 3,** the folder may still have earlier manuals that the run would have
  withheld.

## How it's checked
**Proved,** for any master that's accepted, starting from the parsed XML, conditions, orders and catalog:
- A passage is kept exactly when its own condition and all the enclosing ones hold, and it isn't an
  emptied list or section, or inside one.
- A list or section that's kept, other than the root, has some content if it has any in the master.
- Leaving out an emptied one loses only headings with all that they hold, white space, processing
  instructions and other emptied ones.
- The lists and sections picked for the report are exactly the outermost emptied ones. Each passage
  that's missing though its conditions hold is one of them, or inside one.
- A manual is withheld exactly when one of the reasons under "Marking up the master" applies, before
  or after the emptied lists and sections are left out. What's under Limits is no reason. Three of
  the reasons are only proved in part:
  - A warning has to keep some words, and a step or an alternative something to say, but what counts
    is only tested.
  - A procedure or a `substeps` has to keep a step only if one of its steps says something in the
    master. If they hold only notes or warnings, it can lose them all.
  - A citation is matched by all its text in the master, apart from index terms and remarks. One
    with tagged wordings inside it isn't checked as it's printed.
- A manual has exactly the passages that are kept, in the master's order and nesting. Only the
  conditions, the steps' labels and the links to steps are changed. Comments, the DOCTYPE's own
  declarations and instructions outside the root, such as `<?xml-stylesheet?>`, aren't copied.
- Alternative cells of one set have the same spans and column names, as written. Whichever are
  chosen, each plain cell of their row comes after the same sets' cells, though maybe in another
  order. Which column that puts it in is only tested, and only with `colspan`.
- The steps that are kept are numbered 1, 1.a, 1.a.i and so on, with no gaps.
- If a link is empty in the master and leads to a step, it prints that step's number in this manual,
  unless it has an `endterm` or is an `xref` with an `xrefstyle`.
- Where a number that's typed in a link is updated, it becomes the linked step's number, and the text
  around it stays. If that text has a word besides "step", the number was the step's in the master.
  Finding typed numbers and words is only tested, and a stale number can go unreported.
- An order's file is only ever saved with that order's manual, and only removed if that's withheld.
  No other file is saved or removed.
- If a run prints its report, each order's file has been saved or removed, and the report's line for
  that order says which. The exit code is then 1 if any was withheld, and otherwise 0.
- An exit code of 2 means that the output folder wasn't touched.
- A tagged passage is found to be unused exactly when no order meets its own condition and all the
  enclosing ones. The check goes by the catalog's elevators in place of the orders.
- With a catalog, no manual is saved for an elevator outside it, or from a master that names a type
  outside it. One that's saved has the same bytes as without the catalog.
- If the check prints its report, it exits with 0 exactly when every elevator in the catalog would
  get its manual if ordered. It changes no file.
- The check finds every reason to withhold any of the catalog's elevators. Each reason's condition
  holds for exactly those of them that have it. That the check and a run print the same reasons is
  only tested.

The proofs don't rule out a panic. They take as given the lists of attributes that hold or name an
id or place a cell, the table of Roman numerals, what counts as words, a picture, a title, a note or
metadata, the text of a citation or an `abbrev`, and the count in a `morerows` or a `rowspan`.
REVIEWS.md has the known bugs.

**Only tested:**
- Reading the files, parsing the XML, the conditions, the orders and the catalog, and which of them
  are refused.
- Reading the text of a citation or an `abbrev`, and the number of rows that a cell asks to span.
- Which elements have something to say, and which typed numbers are taken for a step's.
- That an XML parser reads a manual's bytes back as the same passages.
- That orders get different files. It's proved that their numbers differ.
- The rest of the report: the reasons, the spare warnings, the numbers that can't be updated, and
  printing the unused passages and what's left out.
- The text of the check's report: its order, that each reason comes once, its spare warnings, and
  that each condition has the fewest options and reads back as it was meant.
- That no manual is half written, and that runs take turns. Crashes, power cuts, failing disks and
  two runs at once are simulated.

Whole runs, with their reports, are compared with a plain model on generated masters in DocBook 4
and 5. Tests show that those masters reach each kind of step, list of steps and warning, tasks,
emptied lists and sections, and all but the last three reasons to withhold. The check is compared
with that model too, and with runs that order every elevator of a generated catalog.

An 11 MB master and 108 orders take 5 to 10 seconds and 140 MB. The check's time grows with the
master's size times the number of elevators: about a minute for that master and 1,000 elevators, in
the same memory, and a second or two for a short master and 10,000.

**Checked at run time:** that the parser's nodes come in document order, and that an order's number
can name a file and start a line of the report.

**Not checked:** that the master or a manual is valid by DocBook's schema.
