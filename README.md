# Manuals for Each Elevator
Cuts a master DocBook manual (version 4 or 5) down to each ordered elevator. It renumbers the steps,
updates the references to them, withholds any manual that the cut would make unsafe, and reports
the passages that no order uses. Python's xml.etree.ElementTree reads the master, in a sandbox.

## Running it
Building needs Python 3.11 or later and a C compiler. Ship the whole of out/.

    stet release -o out/manuals
    out/manuals example/master.xml example/orders.csv tmp/manuals

That writes tmp/manuals/E-1001.xml and E-1002.xml, and prints:

    E-1001: written
    E-1002: written
    E-1003: WITHHELD
      example/master.xml:12: step "brake" is kept, but warning "drift" on line 6 is cut

    Passages that no order uses:
      example/master.xml:21: phrase for door=swing

The orders are a CSV file with the columns `order`, `drive`, `door` and `controller`. The exit code
is 0 if every manual was written, 1 if any was withheld, 2 for bad input, and 3 if output failed.

## Marking up the master
| To | Write |
|-|-|
| Tag any element | `condition="drive=traction,gearless"`, for either type |
| Need two options | `condition="drive=hydraulic and door=side"` |
| Accept either of two conditions | `condition="drive=hydraulic and door=side; controller=relay"` |
| Offer alternatives | The same `role="choice:NAME"` on siblings, or tagged steps in a `stepalternatives` |
| Link a `warning`, `caution` or `danger` to a `step` | Put it in the step, or refer from either one to the other |
| Link one to a `procedure` | Put it in the procedure or straight before it, and link it to none of its steps. A warning with no other link can also refer to it |
| Say that only some elevators have a procedure's hazard | `role="unlinked"` on the warning |
| Print a step's number | `<xref linkend="ID"/>` or `<link linkend="ID">step 5</link>` |

A manual is withheld, and an earlier copy of it is removed, if:
- it keeps a step or a procedure but loses a warning linked to it, or every part that links them;
- a reference in it points to something that's cut;
- a `citation` in it gives the `abbrev` of one or more bibliography entries, and all of them are cut;
- a set of alternatives leaves none, or more than one;
- the cut leaves a step or the chosen alternative with nothing to say, a warning with no words, or a
  procedure with no steps;
- it keeps a table's row but loses a cell of it that isn't an alternative;
- it keeps only some of the rows that a cell spans in the master, by `morerows` or `rowspan`;
- the order has a type that no condition names, though others for that option are named; or
- the master's root element doesn't apply to the elevator.

So if only some elevators have a step's hazard, give them a tagged step or substep with that warning.
NOTES.md has the smaller rules.

## How it's checked
**Proved,** for any master that's accepted, starting from the parsed XML, conditions and orders:
- A passage is kept exactly when its own condition and all the enclosing ones hold.
- A manual is withheld exactly when one of the reasons above applies. That's stated on the markup,
  so no step, warning, alternative, named type or reference by id can be overlooked. A warning that
  isn't linked, or that's only shortened, is no reason: see the questions in NOTES.md.
- A manual is, byte for byte, the passages that are kept, in the master's order and nesting. Only
  the conditions, the steps' labels and the links to steps are changed.
- The steps that are kept are numbered 1, 1.a, 1.a.i and so on, with no gaps.
- An empty link to a step prints that step's number in the same manual, unless it has an `endterm`
  or is an `xref` with an `xrefstyle`. Where a typed number is updated, it becomes that number too,
  and the text around it stays.
- An order's file is only ever saved with that order's manual, and only removed if that's withheld.
  No other file is saved or removed.
- If a run gets as far as its report, each order's file has been saved or removed, and the report's
  line for that order says which. The exit code is then 1 if any was withheld, and otherwise 0.
- An exit code of 2 means that the output folder wasn't touched.
- The passages found to be unused are exactly the tagged ones that no order keeps.

The proofs don't rule out a panic. They take as given the lists of attributes that hold or name an
id, the table of Roman numerals, and what counts as words, a picture or an aside.

**Only tested:**
- Reading the files, parsing the XML, the conditions and the orders, and which of them are refused.
- Which elements have something to say, and which typed numbers are taken for a step's.
- That an XML parser reads a manual's bytes back as the same passages.
- That orders get different files. It's proved that their numbers differ.
- The rest of the report: the reasons, the spare warnings, the numbers that can't be updated, and
  printing the unused passages.
- That no manual is half written, and that runs take turns. Crashes, power cuts, failing disks and
  two runs at once are simulated.

Whole runs, with their reports, are compared with a plain model on generated masters in DocBook 4
and 5. A test shows that those masters reach each kind of step, list and warning, and the first four
reasons to withhold. A 10 MB master and 108 orders take 5 to 10 seconds and 115 MB.

**Checked at run time:** that the parser's nodes come in document order, and that an order's number
can name a file and start a line of the report.

**Not checked:** that the master or a manual is valid by DocBook's schema.
