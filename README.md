# Manuals for Each Elevator
Cuts a master DocBook manual (version 4 or 5) down to each ordered elevator. It renumbers the steps,
updates the references to them, withholds any manual that the cut would make unsafe, and reports
the passages that no order uses. Python's xml.etree.ElementTree reads the master, in a sandbox.

## Running it
Building needs Python 3.11 or later and a C compiler. Ship the whole of out/.

    stet release -o out/manuals
    out/manuals example/master.xml example/orders.csv tmp/manuals

That writes tmp/manuals/E-1001.xml and E-1002.xml, and prints:

    E-1001: written
    E-1002: written
    E-1003: WITHHELD
      example/master.xml:12: step "brake" is kept, but warning "drift" on line 6 is cut

    Passages that no order uses:
      example/master.xml:21: phrase for door=swing

The orders are a CSV file with the columns `order`, `drive`, `door` and `controller`. The exit code
is 0 if every manual was written, 1 if any was withheld, 2 for bad input, and 3 if output failed.

## Marking up the master
| To | Write |
|-|-|
| Tag any element | `condition="drive=traction,gearless"`, for either type |
| Need two options | `condition="drive=hydraulic and door=side"` |
| Accept either of two conditions | `condition="drive=hydraulic and door=side; controller=relay"` |
| Offer alternatives | The same `role="choice:NAME"` on siblings, or tagged steps in a `stepalternatives` |
| Link a `warning`, `caution` or `danger` to a `step` | Put it in the step, or refer from either one to the other |
| Print a step's number | `<xref linkend="ID"/>` or `<link linkend="ID">step 5</link>` |

A manual is withheld, and an earlier copy of it is removed, if:
- it keeps a step but loses a warning linked to that step;
- a reference in it points to something that's cut;
- a set of alternatives leaves none, or more than one;
- the cut leaves a step or a warning with nothing to say, or a procedure with no steps;
- the order has a type that no condition names, though others for that option are named; or
- the master's root element doesn't apply to the elevator.

So if only some elevators have a hazard, give them a tagged step or substep with that warning.
NOTES.md has the smaller rules.

## How it's checked
**Proved,** for the master as it was parsed:
- A passage is kept exactly when its own condition and all the enclosing ones hold.
- A cut is saved exactly when none of the reasons above applies. Otherwise its file is removed,
  unless the disk fails. No other code writes a file.
- Given the references that were found, every link between a step and a warning is found.
- The steps that are kept are counted 1, 2, 3 among their siblings, with no gaps.
- The passages found to be unused are exactly the tagged ones that no order keeps.

**Only tested:** parsing the XML, the conditions and the orders; recognizing steps, warnings,
references, alternatives and named types in the markup; what counts as something to say; turning
counts into labels such as 2.a and putting them in references; writing the kept passages to the
right order's file; and the report.

Whole runs are compared with a plain model on generated masters. Crashes, failing disks and two runs
at once are simulated. A 10 MB master and 108 orders take about 4 seconds and 115 MB.

**Not checked:** that the master or a manual is valid by DocBook's schema.
