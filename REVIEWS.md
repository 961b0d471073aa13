# Reviews
Fixed since: the first review's bug 1, and the second's bugs 1 to 4. So are the gaps for a warning in
a task's prerequisites, and for alternative cells that stand apart or differ in their spans.

## 2027-01-07, at 5f28a8c
Four bugs were seen, and none is in finding or reporting emptied lists and sections.

### What was tried
All of it was run through the built program.
- 600 generated masters, for six elevators each. Every written manual was that of d185117, from
  before the ticket, less exactly what a separate model left out and the report named. The unused
  list was unchanged, and `--check` gave each elevator the reasons that a run did.
- Edges of the rules for warnings, alternatives, tables, citations and typed step numbers, and the
  gaps under README's Limits.
- Entities, CDATA that looks like markup, prefixes, encodings, line endings, books in a set, a master
  that's cut short or doubled, a manual piped back in, and spreadsheets' odd CSV.
- Links and a folder in place of a manual, a manual that would replace the master, two runs at once,
  a kill partway, and a report that can't be written. No file was half written or wrongly replaced.
- The 11 MB master, 20,000 nested sections, 100,000 emptied ones, 100,000 rows, 50,000 steps, a 20 MB
  attribute, and 1,000 faults for 10,000 elevators. The slowest took 11 seconds.

### Bugs, worst first
Each piece of markup goes inside `<book condition="drive=traction,hydraulic">` in m.xml, and is run as
`manuals m.xml o.csv out`, with this o.csv:

    order,drive,door,controller
    T,traction,center,relay
    H,hydraulic,center,relay

**1. In DocBook 4, a warning can lose all its words if its picture has metadata.**

    <procedure><step><para>Open the valve.</para><warning>
    <mediaobject><objectinfo><releaseinfo>ISO 7010</releaseinfo></objectinfo>
    <imageobject><imagedata fileref="crush.png"/></imageobject></mediaobject>
    <para condition="drive=traction">The car can move.</para></warning></step></procedure>

- Right: H is withheld. README says so for "a warning with no words", and `objectinfo` isn't
  printed. With DocBook 5's `info` in its place, H is withheld: `warning is kept, but all that it
  says is cut`.
- Seen: `H: written`, exit code 0 and no remark. The step's warning is only a picture.
- Likewise, a chosen `sidebar` that's left with only a `sidebarinfo` that has a date is written. So
  is a chosen `part` with only its title and a `partinfo`, though with `info` it's withheld.

**2. A step's number in plain text goes stale without a report, if an index term comes before it.**

    <procedure><step condition="drive=traction"><para>Oil it.</para></step>
    <step><para>Test it.</para></step>
    <step><para>Repeat step<indexterm><primary>brake</primary></indexterm> 2.</para></step></procedure>

- Right: `the number 2 is printed as it's typed`, as without the `indexterm`. NOTES.md reports a
  number straight after "step", "even with markup between them", and the term isn't printed there.
- Seen: no remark. In H.xml, step 2 now reads "Repeat step 2".
- Likewise, of `step <phrase condition="drive=traction">3</phrase><phrase
  condition="drive=hydraulic">2</phrase>`, only the 3 is reported, though H prints "step 2".

**3. A procedure can be left with no steps.**

    <procedure><title>Rescue</title>
    <step condition="drive=traction"><important><para>Call the office.</para></important></step></procedure>

- Right: H is withheld. README says so for "a procedure with no steps". NOTES.md excuses a step or
  an alternative that says nothing in the master, but not a procedure that loses its steps.
- Seen: `H: written`, exit code 0 and no remark, with `<procedure><title>Rescue</title></procedure>`.
- Likewise, if the only substep is tagged and holds just a warning, which README's advice on hazards
  could lead a writer to, H has an empty `<substeps/>`. Neither is valid DocBook.

**4. Orders are refused for columns and rows that should be ignored.**

    order,drive,door,controller,note,note
    H,hydraulic,center,relay,a,b

- Right: `H: written`. NOTES.md says that "other columns and blank rows are ignored".
- Seen: exit code 2, with `o.csv:1: two columns have the same name`.
- Likewise, the usual o.csv with a last line that has only a space gives exit code 2, with
  `o.csv:4: a row has a different number of cells than the header`.

### For the owner to decide
Each of these was seen, and could mislead a mechanic. Unless it says otherwise, the manual is written
with no remark.

Not in README's Limits:
- **A citation with tagged text isn't checked as it's printed.** If `<citation>EN 81-…</citation>`
  ends in a tagged 1 and a tagged 2, it's looked up as "EN 81-12". H prints "EN 81-2" though that
  entry is cut. That follows NOTES.md's "both texts are the master's", but not its rule 9.
- **A warning before two alternative procedures is linked only to the first.** If it's tagged like
  the first, the second is printed without it.
- **A `segmentedlist` can lose a `seg`,** so the next torque is under the wrong heading, as a table's
  used to be. A `colspec` or a `th` can be cut too, while a cell's `nameend` or `headers` names it.
- **"step 2.b" in a link to step 2** becomes "step 1", and no longer says which substep. If the link
  leads to the substep and only the "b" is outside it, the result is "step 1.ab".
- **A step whose only picture is cut** passes if the picture's `alt` stays.
- **A list with `continuation="continues"`** follows on from an earlier, unrelated list if the one
  that it continued is emptied. Only the leaving out is reported.
- **A section with only an `anchor` or a `remark` left** keeps its bare heading, as the ticket says.

Already in README's Limits or NOTES.md:
- **A warning that isn't linked can be cut,** even if only an `indexterm` stands between it and its
  procedure. So can an `important` in a step, and a warning in a sidebar that the step refers to.
- **A warning can shrink to "Before you start:".** Its emptied list is now reported as left out.
- **Misspellings pass.** Without a catalog, `drive=traction,hydralic` drops a lockout step from H.
  `role="Choice:a"` can leave no alternative, and a step in a mistyped namespace can lose its warning.
- **Typed numbers.** In a link to a step, "in this step 40 Nm" becomes "in this step 1 Nm". "Step
  two" and the 4 in "steps `<xref/>` to 4" go stale.
- **An alternative cell with a wider `colspan`** moves the next value, a link in an SVG drawing can
  point to what's cut, and a DTD's own `&phone;` prints as ☎.
- **A list's introduction without its items,** or an empty `listitem`, is printed and isn't valid.
- **After exit code 2 or 3,** an earlier manual stays though this run would have withheld it.
- **A reference to an emptied section withholds the manual,** which is NOTES.md's first question. So
  does the end of an index range that starts in its heading, though no mechanic would miss that.

## 2027-01-07, at b339482
Six more bugs were seen. The code hasn't changed since the review above, so its four still stand.

### What was tried
All of it was run through the built program, and chosen to be where the review above didn't look.
- 4,000 randomly damaged masters in four encodings. None caused a panic, and each that ElementTree
  can't read was refused. The manuals of the 564 that were accepted read back as a separate model's.
- Long tags, comments and entities in encodings other than UTF-8.
- About 40 ways to type a step's number, and about 50 pieces of less common DocBook, such as tasks,
  callouts, index entries and inline SVG.
- Orders with odd quotes, names and line endings, the options in any order, inputs through pipes, and
  one order's file as a link to another's. None gave an order the wrong manual.
- A table of 50,000 rows, 80,000 steps with one warning, 50,000 entities, 135 MB of pictures, and a
  check of 10,000 irregular elevators. The slowest took 12 seconds. A 61 MB master of short sections
  took 49 seconds and 1.6 GB, which is about in proportion to a tenth of it.

### Bugs, worst first
They're run with the same command and o.csv as above. The markup of the first four goes inside the
same `book`, and each of those gives `H: written`, exit code 0 and no remark.

**1. A voltage or a count in a link is overwritten with a step's number.**

    <procedure><step condition="drive=traction"><para>Oil it.</para></step>
    <step id="s"><para>Test it.</para></step>
    <step><para>Do <link linkend="s">the two-step 24V test</link>.</para></step></procedure>

- Right: the text stays and the number is reported, as happens with "24 V". NOTES.md says so of a
  number that "runs into a word or a lone letter".
- Seen: T reads "the two-step 2 test", though nothing is cut from it, and H "the two-step 1 test".
- Likewise, a link that reads "Repeat this step 3x" becomes "Repeat this step 1".

**2. A warning or a step can be left blank, if the cut empties its only picture.**

    <procedure><step><para>Open the valve.</para><warning><mediaobject><imageobject><imagedata>
    <svg xmlns="http://www.w3.org/2000/svg" condition="drive=traction"><text>Lock out</text></svg>
    </imagedata></imageobject></mediaobject></warning></step></procedure>

- Right: H is withheld, as it is if the condition is on the `imagedata`. README lets any element be
  tagged, and NOTES.md lets a cut shorten a warning only "as long as it still says something".
- Seen: H has the step, and a warning with no words and no picture.
- Likewise, a step that has only that picture is written blank. So is one that has only a
  `textobject` whose paragraph is cut.

**3. A citation with an index term in it can point to an entry that's cut.**

    <para>See <citation>EN 81<indexterm><primary>codes</primary></indexterm></citation>.</para>
    <bibliography><biblioentry condition="drive=traction"><abbrev>EN 81</abbrev></biblioentry></bibliography>

- Right: H is withheld, as it is without the `indexterm`. The citation prints as "EN 81" in every
  manual, so NOTES.md's rule 9 applies.
- Seen: H cites EN 81, and its bibliography is empty.
- Likewise if the `indexterm` is in the `abbrev`, or the citation holds a `remark`.

**4. A step can be left blank, if all that it had was a `biblioref`.**

    <procedure><step><para><biblioref condition="drive=traction" linkend="b"/></para></step></procedure>
    <bibliography><bibliomixed id="b">EN 81</bibliomixed></bibliography>

- Right: H is withheld, as it is with an `xref` there. NOTES.md says that a reference gives a step
  something to say.
- Seen: H has a step with an empty `para`.
- Conversely, a step that keeps its `biblioref` and loses only the word "See" is withheld, though
  it's written with an `xref`.

**5. An embedded picture takes minutes, if the master isn't in UTF-8.** This Python writes m.xml:

    import base64
    data = base64.encodebytes(bytes(10**7)).decode()  # in lines of 76 characters
    open("m.xml", "w").write('<?xml version="1.0" encoding="ISO-8859-1"?>\n'
        '<book condition="drive=traction,hydraulic"><svg xmlns="http://www.w3.org/2000/svg">'
        f'<image href="data:image/png;base64,{data}"/></svg></book>')

- Right: about a second. It takes 0.8 s if the first line says UTF-8.
- Seen: 141 s. Pictures of 1.5, 3 and 6 MB take 3, 13 and 52 s, and UTF-16 is slow too.
- Likewise, a comment of 100,000 lines takes 7 s, and 0.1 s in UTF-8.

**6. A long entity or tag is misread, if the master isn't in UTF-8.** Write 1,023 x's for the dots:

    <?xml version="1.0" encoding="ISO-8859-1"?>
    <!DOCTYPE book [<!ENTITY w "...&amp; y">]>
    <book><para>&w;</para></book>

- Right: both are written, as they are in UTF-8, or with one x more or fewer. It's well-formed.
- Seen: exit code 2, with `m.xml:2: undefined entity &amp; y"`. So too in windows-1252 and UTF-16.
- Likewise, in ISO-8859-1, an unused `para` that starts on line 3 is reported on line 65, if its
  condition is 100 lines of `drive=gearless`, joined by semicolons. In UTF-8 it's line 3.

### For the owner to decide
Each of these was seen, could mislead a mechanic, and isn't in the list above. The manual is written
with no remark.

Warnings that can be lost:
- **A warning in a task's `taskprerequisites`** isn't linked to that task's procedure.
- **A warning that a procedure's introduction refers to** can be cut along with that introduction.
  From a step, the same reference would link it.
- **The paragraph of a warning that a step refers to** can be emptied, if another hazard's words stay.
- **A warning can shrink to a `citation`,** or to a link with no text if all its words were in that.

Numbers that go wrong:
- **A substep's letter after a reference,** as in `<xref linkend="s"/>(b)`, goes stale. So does "step
  i" for the ninth substep, even in a link.
- **"The step after step 1",** as a link to step 2, becomes "the step after step 2".
- **"Step: 2", "step [2]" and "step no 2"** go stale, as does a number in an `xrefstyle` or in a
  paragraph's `xreflabel`.
- **An `orderedlist` isn't treated as steps,** so a link that reads "item 2" goes stale, and so does a
  later list's `startingnumber`.

Tables and references:
- **Alternative cells that aren't side by side** swap the values under two headings, and a
  `simplelist` with columns shifts its values if a `member` is cut.
- **A table can lose every row of its body** while the text still refers to it, and a `calloutlist`
  every callout while the marks stay.
- **A reference can be left with nothing to print,** if its section's title is cut, or its `endterm`
  is emptied.
- **An index's "see overspeed"** stays when every entry for overspeed is cut.
- **An XInclude in the 2003 namespace,** or a `textdata` with a `fileref`, is copied and not refused,
  so nothing in the other file is cut or checked.
