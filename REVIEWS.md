# Reviews

## 2027-01-07, at 5f28a8c
Four bugs were seen, and none is in finding or reporting emptied lists and sections.

### What was tried
All of it was run through the built program.
- 600 generated masters, for six elevators each. Every written manual was that of d185117, from
  before the ticket, less exactly what a separate model left out and the report named. The unused
  list was unchanged, and `--check` gave each elevator the reasons that a run did.
- Edges of the rules for warnings, alternatives, tables, citations and typed step numbers, and the
  gaps under README's Limits.
- Entities, CDATA that looks like markup, prefixes, encodings, line endings, books in a set, a master
  that's cut short or doubled, a manual piped back in, and spreadsheets' odd CSV.
- Links and a folder in place of a manual, a manual that would replace the master, two runs at once,
  a kill partway, and a report that can't be written. No file was half written or wrongly replaced.
- The 11 MB master, 20,000 nested sections, 100,000 emptied ones, 100,000 rows, 50,000 steps, a 20 MB
  attribute, and 1,000 faults for 10,000 elevators. The slowest took 11 seconds.

### Bugs, worst first
Each piece of markup goes inside `<book condition="drive=traction,hydraulic">` in m.xml, and is run as
`manuals m.xml o.csv out`, with this o.csv:

    order,drive,door,controller
    T,traction,center,relay
    H,hydraulic,center,relay

**1. In DocBook 4, a warning can lose all its words if its picture has metadata.**

    <procedure><step><para>Open the valve.</para><warning>
    <mediaobject><objectinfo><releaseinfo>ISO 7010</releaseinfo></objectinfo>
    <imageobject><imagedata fileref="crush.png"/></imageobject></mediaobject>
    <para condition="drive=traction">The car can move.</para></warning></step></procedure>

- Right: H is withheld. README says so for "a warning with no words", and `objectinfo` isn't
  printed. With DocBook 5's `info` in its place, H is withheld: `warning is kept, but all that it
  says is cut`.
- Seen: `H: written`, exit code 0 and no remark. The step's warning is only a picture.
- Likewise, a chosen `sidebar` that's left with only a `sidebarinfo` that has a date is written. So
  is a chosen `part` with only its title and a `partinfo`, though with `info` it's withheld.

**2. A step's number in plain text goes stale without a report, if an index term comes before it.**

    <procedure><step condition="drive=traction"><para>Oil it.</para></step>
    <step><para>Test it.</para></step>
    <step><para>Repeat step<indexterm><primary>brake</primary></indexterm> 2.</para></step></procedure>

- Right: `the number 2 is printed as it's typed`, as without the `indexterm`. NOTES.md reports a
  number straight after "step", "even with markup between them", and the term isn't printed there.
- Seen: no remark. In H.xml, step 2 now reads "Repeat step 2".
- Likewise, of `step <phrase condition="drive=traction">3</phrase><phrase
  condition="drive=hydraulic">2</phrase>`, only the 3 is reported, though H prints "step 2".

**3. A procedure can be left with no steps.**

    <procedure><title>Rescue</title>
    <step condition="drive=traction"><important><para>Call the office.</para></important></step></procedure>

- Right: H is withheld. README says so for "a procedure with no steps". NOTES.md excuses a step or
  an alternative that says nothing in the master, but not a procedure that loses its steps.
- Seen: `H: written`, exit code 0 and no remark, with `<procedure><title>Rescue</title></procedure>`.
- Likewise, if the only substep is tagged and holds just a warning, which README's advice on hazards
  could lead a writer to, H has an empty `<substeps/>`. Neither is valid DocBook.

**4. Orders are refused for columns and rows that should be ignored.**

    order,drive,door,controller,note,note
    H,hydraulic,center,relay,a,b

- Right: `H: written`. NOTES.md says that "other columns and blank rows are ignored".
- Seen: exit code 2, with `o.csv:1: two columns have the same name`.
- Likewise, the usual o.csv with a last line that has only a space gives exit code 2, with
  `o.csv:4: a row has a different number of cells than the header`.

### For the owner to decide
Each of these was seen, and could mislead a mechanic. Unless it says otherwise, the manual is written
with no remark.

Not in README's Limits:
- **A citation with tagged text isn't checked as it's printed.** If `<citation>EN 81-…</citation>`
  ends in a tagged 1 and a tagged 2, it's looked up as "EN 81-12". H prints "EN 81-2" though that
  entry is cut. That follows NOTES.md's "both texts are the master's", but not its rule 9.
- **A warning before two alternative procedures is linked only to the first.** If it's tagged like
  the first, the second is printed without it.
- **A `segmentedlist` can lose a `seg`,** so the next torque is under the wrong heading, as a table's
  used to be. A `colspec` or a `th` can be cut too, while a cell's `nameend` or `headers` names it.
- **"step 2.b" in a link to step 2** becomes "step 1", and no longer says which substep. If the link
  leads to the substep and only the "b" is outside it, the result is "step 1.ab".
- **A step whose only picture is cut** passes if the picture's `alt` stays.
- **A list with `continuation="continues"`** follows on from an earlier, unrelated list if the one
  that it continued is emptied. Only the leaving out is reported.
- **A section with only an `anchor` or a `remark` left** keeps its bare heading, as the ticket says.

Already in README's Limits or NOTES.md:
- **A warning that isn't linked can be cut,** even if only an `indexterm` stands between it and its
  procedure. So can an `important` in a step, and a warning in a sidebar that the step refers to.
- **A warning can shrink to "Before you start:".** Its emptied list is now reported as left out.
- **Misspellings pass.** Without a catalog, `drive=traction,hydralic` drops a lockout step from H.
  `role="Choice:a"` can leave no alternative, and a step in a mistyped namespace can lose its warning.
- **Typed numbers.** In a link to a step, "in this step 40 Nm" becomes "in this step 1 Nm". "Step
  two" and the 4 in "steps `<xref/>` to 4" go stale.
- **An alternative cell with a wider `colspan`** moves the next value, a link in an SVG drawing can
  point to what's cut, and a DTD's own `&phone;` prints as ☎.
- **A list's introduction without its items,** or an empty `listitem`, is printed and isn't valid.
- **After exit code 2 or 3,** an earlier manual stays though this run would have withheld it.
- **A reference to an emptied section withholds the manual,** which is NOTES.md's first question. So
  does the end of an index range that starts in its heading, though no mechanic would miss that.
