# Manuals for Each Elevator
An elevator maker keeps one master manual in DocBook (version 4 or 5), with passages tagged by drive,
door and controller type. This command cuts the master down to each ordered elevator, renumbers the
steps and updates the references to them. If a cut would strand something, such as a step without its
warning, the command withholds that manual and says why.

## Running it
Building needs Stet, Python 3.11 or later and a C compiler. The program reads the master with
Python's xml.etree.ElementTree, in a sandbox, so ship the whole of out/.

    stet release -o out/manuals
    out/manuals example/master.xml example/orders.csv tmp/manuals

The orders are a CSV file with the columns `order`, `drive`, `door` and `controller`. This run writes
tmp/manuals/E-1001.xml and E-1002.xml, and prints:

    E-1001: written
    E-1002: written
    E-1003: WITHHELD
      example/master.xml:12: step "brake" is kept, but warning "drift" on line 6 is cut

    Passages that no order uses:
      example/master.xml:21: phrase for door=swing

E-1003 is gearless. The step that eases the brake is tagged for it, but that step's warning isn't.

The exit code is 0 if every manual was written, 1 if any was withheld, 2 for bad input, and 3 if
output failed.

## Marking up the master
| To | Write |
|-|-|
| Tag any element | `condition="drive=traction,gearless"`, for either type |
| Need two options | `condition="drive=hydraulic and door=side"` |
| Accept either of two conditions | `condition="drive=hydraulic and door=side; controller=relay"` |
| Offer alternatives | The same `role="choice:NAME"` on siblings, or tagged steps in a `stepalternatives` |
| Link a `warning`, `caution` or `danger` to a `step` | Put it in the step, or refer from either one to the other |
| Link one to a `procedure` | Put it in the procedure, straight before it, or in its task's `tasksummary` or `taskprerequisites`, and link it to none of its steps. A warning with no other link can also refer to it |
| Say that only some elevators have a procedure's hazard | `role="unlinked"` on the warning |
| Print a step's number | `<xref linkend="ID"/>` or `<link linkend="ID">step 5</link>` |

If only some elevators have a step's hazard, give them a tagged step or substep with that warning.
A number in plain text, as in "Repeat step 3", can't be updated, so the report points it out.
Conditions have no "not", so a new type never gets a passage that was written before it existed.
NOTES.md has the finer rules.

## When a manual is withheld
A manual is withheld, and an earlier copy of it is removed, if:
- it keeps a step or a procedure but loses a warning linked to it, or every part that links them;
- a reference in it points to something that's cut;
- a `citation` in it gives the `abbrev` of one or more bibliography entries, and all of them are cut;
- a set of alternatives leaves none, or more than one;
- the cut leaves a step or the chosen alternative with nothing to say, a warning with no words, or a
  procedure or a `substeps` with no steps;
- it keeps a table's row but loses a cell of it that isn't an alternative;
- it keeps only some of the rows that a cell spans in the master, by `morerows` or `rowspan`;
- there's a catalog, and the order isn't one of its elevators;
- the order has a type that no condition names, though others for that option are named; or
- the master's root element doesn't apply to the elevator.

## Emptied lists and sections
A list, chapter, appendix or section that has content in the master and none in a manual is left out
with its heading, and so is one that this empties in turn. The outermost is reported:

    G: written
      m.xml:3: section "oil" is left out, since the cut has emptied it

That doesn't change the exit code, and the check below doesn't list it. But the reasons to withhold
apply both before and after these are left out. So a reference to one, or into its heading, points to
something that's cut, and a chosen alternative can't be one. Tag the reference for the elevators that
have the content.

## Checking against the catalog
You can find a master's faults before anyone orders an elevator that has them. The catalog is a CSV
file of the elevators that are built, up to 10,000. A row stands for every combination of its types,
so example/catalog.csv has ten:

    family,drive,door,controller
    Tower,"traction,gearless","center,side","relay,battery"
    Low rise,hydraulic,"side,swing",relay

The check judges each of them as a run would, and writes no file:

    out/manuals --check --catalog example/catalog.csv example/master.xml

It gives each fault once, with a condition for the elevators that have it:

    Elevators: 10, withheld: 4

    Reasons to withhold:
      example/master.xml:12: step "brake" is kept, but warning "drift" on line 6 is cut
        for drive=gearless

Then it lists any spare warnings, which are kept though all their steps are cut, any passages that no
elevator uses, and any step numbers that can't be updated. The exit code is 1 if any elevator would
be withheld, and otherwise as for a run.

A run can have the catalog too, and then it withholds any order that isn't one of its elevators:

    out/manuals --catalog example/catalog.csv example/master.xml example/orders.csv tmp/manuals

For both, a condition that names a type that the catalog lacks is bad input.

## What can still mislead a mechanic
In these cases the manual is written, and the fault isn't reported. Look for them when you proofread.

**A warning can be lost.**
- A warning that isn't linked can be cut. It isn't linked by standing before a step, by standing in
  a sidebar that the step refers to, or by a reference from a procedure's introduction. Any other
  element between it and its procedure parts them, even an `indexterm`. An `important` isn't a
  warning at all.
- A warning before two alternative procedures is linked only to the first, so the second can be
  printed without it. Put a copy in each.
- A shortened warning or step passes, even if all that's left is "Before you start:", a `result`, a
  `citation` or another hazard's paragraph. Mark the wordings as alternatives to guard against that.
- A picture still says something if any part of it is left, even just its `alt`, its `textobject` or
  a `g` that's empty in the master.

**A value can land under the wrong heading.**
- A `segmentedlist` can lose a `seg`, and a `simplelist` with columns a `member`, which shifts the
  values after it. A `colspec` or a `th` can be cut while a cell still names it.
- Alternative cells of different sets can swap places if they're in the order a, b, b, a. If they
  name their columns or span rows, that can move the other cells too.

**A number can be wrong.**
- Some typed step numbers go stale. They include "step two", "Step: 2", the 4 in "steps `<xref/>` to
  4", the b in "`<xref/>`(b)", a number after an index term, and the second of two tagged numbers.
  The items of an `orderedlist` aren't steps, so "item 2" goes stale as well.
- A link to a step can have the wrong number updated. For step 2, that happens to "Repeat this step 2
  times", to a bare "step 24V", and to "step 2.b", which loses its letter.

**A passage can go missing.**
- A misspelled type, as in `drive=traction,gearles`, drops the passage from gearless manuals, unless
  there's a catalog.
- Most other misspelled markup is passed through. So `role="Choice:a"` offers no alternative, and a
  chapter in a mistyped namespace has no steps or warnings.
- A procedure or a `substeps` can lose all its steps, if they hold only notes or warnings.
- A file that a `textdata` names, or an XInclude in the 2003 namespace, isn't cut or checked.

**An old manual can stay.** After exit code 2 or 3, the folder may still have earlier manuals that
the run would have withheld.

## Smaller limits
- Links in SVG drawings aren't checked, and nor is a citation that matches no entry. A citation is
  matched by its text in the master, so one with tagged wordings isn't checked as it's printed.
- A list or section stays if it has any content left, even an empty `para` or only its introduction.
  A `listitem` or a `part` stays even with none. A table can lose all its rows, and a reference the
  title that it prints. Neither the master nor a manual is checked against DocBook's schema.
- "Step 2.a" is printed in English, whatever the manual's language.
- The check's conditions are only exact within the catalog, and may hold for an elevator that's added
  later. A `<` in a type's name has to be pasted as `&lt;`.
- An external DTD's entities aren't read. Most are refused, but one that shares a name with an HTML
  character prints as that, as `&phone;` and `&part;` do.
- A CSV file is refused if two of its columns have the same name, even unused ones, or if a line has
  only spaces.
- Keep the master in UTF-8. In another encoding, a large embedded picture takes minutes, a very long
  entity can be refused, and a very long tag can be reported at the wrong line.

## What's proved
The proofs hold for any master that's accepted. They start from the parsed XML, conditions, orders
and catalog, and they don't rule out a panic.

**A manual is withheld exactly when one of the listed reasons applies.** The gaps and limits above
are no reason, so the proof doesn't cover a procedure whose steps hold only notes or warnings, or a
citation's tagged wordings. A warning has to keep some words, and a step or an alternative
something to say, but what counts as saying something is only tested.

**Each manual has the right passages.** A passage is kept exactly when its own condition and all the
enclosing ones hold, unless it's an emptied list or section, or inside one. The passages keep the
master's order and nesting, and only the conditions, the steps' labels and the links to steps change.

**Leaving out an emptied list or section loses no content.** Only headings, white space, processing
instructions and other emptied ones go with it, and exactly the outermost are picked for the report.
One that's kept, other than the root, has some content if it has any in the master.

**The steps are numbered without gaps,** as 1, 1.a, 1.a.i and so on. An empty link to a step prints
that step's number, unless it has an `endterm` or is an `xref` with an `xrefstyle`. Where a typed
number is updated, it becomes the linked step's, and the text around it stays. If that text has a
word besides "step", the number was the step's in the master.

**Alternative cells of one set have the same spans and column names,** as written. Whichever are
chosen, each other cell of their row comes after the same sets' cells, though maybe in another order.

**The output folder matches the report.** An order's file is only ever saved with that order's
manual, and only removed if that's withheld. No other file is saved or removed. If a run prints its
report, every order's line and the exit code say what was done. Exit code 2 means that the folder
wasn't touched.

**A tagged passage is found to be unused** exactly when no order meets its own condition and all the
enclosing ones. The check goes by the catalog's elevators in place of the orders.

**The check agrees with a run.** If it prints its report, it exits with 0 exactly when every elevator
in the catalog would get its manual. It finds every reason to withhold one, each reason's condition
holds for exactly the elevators that have it, and it changes no file. With a catalog, a run saves no
manual for an elevator outside it, or from a master that names a type outside it. The manuals that
it saves are the same as without the catalog.

## What's only tested
- Reading the files is only tested, as are parsing them and refusing bad ones. So is reading a manual
  back with an XML parser.
- The proofs take some definitions as given, and tests cover those. They are what counts as words, a
  picture, a title, a note or metadata, the text of a citation or an `abbrev`, the attributes that
  hold or name an id or place a cell, the count in a `morerows` or a `rowspan`, and Roman numerals.
- Finding typed step numbers and the words around them is only tested. So is the column that a cell
  ends up in, and that only with `colspan`.
- Apart from each order's line, the text of both reports is only tested. That includes the reasons
  and the spare warnings, that the check and a run print the same ones, and that the check's
  conditions are short and read back as they're meant.
- It's proved that orders have different numbers, but only tested that they get different files.
- That no manual is half written, and that runs take turns, is tested with simulated crashes, power
  cuts, failing disks and two runs at once.

Every run also checks that the parser's nodes come in document order, and that an order's number can
name a file and start a line of the report.

An 11 MB master and 108 orders take 5 to 10 seconds and 150 MB. The check's time grows with the
master's size times the number of elevators. It takes about a minute for that master and 1,000
elevators, and a second or two for a short master and 10,000.

## Working on it
Run `stet test` after an edit, and .ci/run before you land it. Each module in src/ has its claims in
it and its tests beside it. The tests in src/main.tests and src/runs/ run the whole command on a
simulated machine, and the scripts in test/ run the built program on the example and on large inputs.

Runs and checks are also compared with a plain model, in src/model/, on generated masters in DocBook
4 and 5. Tests there show that those masters reach each kind of step and warning, tasks, emptied
lists and sections, and all but the last three reasons to withhold.
