# Notes

## Rules that must always hold
README.md's limits give the known gaps in these.
1. A passage is in my manual exactly when its own condition and all the enclosing ones hold, unless
   it's in an emptied list or section. Each of those is reported, or is inside one that is.
2. I never get a manual that has a step or a procedure but lacks a warning linked to it, or has one
   that the cut has left with nothing to say.
3. Every linked reference in my manual points to something in that same manual, and so does every
   citation that has an entry in the master.
4. Where the master offers alternatives, my manual has exactly one of them.
5. My steps are numbered without gaps, and a reference to a step gives that step's number. But in a
   link with other words, a typed number changes only if it's the linked step's in the master.
6. A row in my manual has all its plain cells, which are those that aren't alternatives, and a cell
   has all the rows that it spans. Whichever alternatives I get, the plain cells keep their places.
   The exception is that cells of different sets may swap places, and if they name their columns or
   span rows, that can move a plain cell too.
7. A passage is reported as unused exactly when no order uses it.
8. A manual that's reported as withheld isn't in the output folder, even from an earlier run, and no
   manual there is half written.
9. The check passes exactly when every elevator in the catalog would get its manual if ordered. The
   condition under a reason holds for exactly those of them that a run would give that reason.
10. With a catalog, I never get a manual for an elevator outside it, or from a master that names a
    type outside it. A manual that I do get is the same as without the catalog.

## Other rules
### The master
- A type's name is compared exactly, including its case, and has no spaces or invisible characters.
  A type with no passages of its own has to be named in some condition, even if the catalog lists it.
- A master is bad input if an id is repeated or doesn't exist, a reference leads to another document
  or to two places at once, or an alternative has no other beside it. Web, mail and phone addresses
  are allowed.
- It has to be one file, with no XInclude, external entities or uses of parameter entities. If it has
  a DTD, HTML's character names, such as `&mdash;`, work in its text.
- A `drive`, `door` or `controller` attribute is refused, and so is a `condition` with DocBook's
  prefix or a capital in its name, and a `role` that has both `choice:` and a semicolon. Other
  profiling attributes, such as `audience`, are passed through.

### The orders and the catalog
- Their columns are found by name, and other columns and blank rows are ignored.
- An order's number names its file, so it can't start with a dot, have a slash, or differ from
  another only in case.
- A catalog is bad input if a column is missing, a cell is blank, a name couldn't stand in a
  condition or has a control character, or it has no elevators or over 10,000 different ones. Only
  its first fault is reported.
- A type that it lacks is reported once for each line where an element that names it starts, even one
  that nobody uses. A master that's bad input for another reason is refused for that first.
- An order outside the catalog is withheld for that reason alone.

### Warnings
- A link to a step counts even if the cut removes the reference. A warning in a substep is linked to
  that substep, and not to the steps above it.
- A warning that's in several procedures is linked to the closest. It's straight before one that's
  its next sibling in the master, with only warnings, spaces, comments and processing instructions
  between. A procedure's steps include their substeps, but not a nested procedure's steps.
- A warning anywhere in a task's `tasksummary` or `taskprerequisites`, outside any procedure or task
  in there, counts as standing straight before each procedure that's a child of that task, even if
  they're for different elevators.
- A warning that still has no link is linked to each procedure that it refers to, or refers into.
- The role `unlinked` undoes a warning's links to procedures, and never a link to a step.
- A warning that's linked only by references is lost if the cut removes every part of it that makes
  or receives them, even if the rest of it stays.
- A warning that's kept though all its steps and procedures are cut is reported as spare, and the
  manual is written.

### Having something to say
- Punctuation, a title, a remark, an index term, a note, a tip, an `important`, a warning or metadata
  doesn't give a step or a chosen alternative something to say, but a picture or a reference does.
  One that says nothing in the master is deliberate, and passes, unless it's an emptied list or
  section.
- Metadata is each DocBook element whose name ends in `info`, except `msginfo` and the kinds of
  `synopsisinfo`, which are printed.
- A picture says nothing once the cut has removed all that says something inside it. That goes for
  an `imagedata` that names no file, a `textobject`, an `alt` and each element in another namespace.
  SVG's `title`, `desc`, `metadata`, `defs` and `style` don't count.
- A warning that has words of its own in the master has to keep some. Those in its title, its links
  and its pictures' `alt` or `textobject` don't count.

### Alternatives and tables
- If any step of a `stepalternatives` is tagged, all its steps are alternatives.
- It's bad input if a plain cell stands between two cells of one set, or if two cells of one set
  differ as written in `colspan`, `rowspan`, `morerows`, `colname`, `namest`, `nameend` or
  `spanname`. If a plain cell follows a set's cell, each of that set also has to be a cell, and in
  the same sets as the others. Each alternative at fault is reported once for each set, at its own
  line, against the set's first cell.
- A cell's rows are kept or cut together even if it's an alternative that isn't chosen. A span ends
  with its `tbody` or other parent, and `rowspan="0"` reaches that far. A `morerows` or `rowspan`
  that isn't a count spans nothing.

### Citations
- A `citation` refers to each `biblioentry` or `bibliomixed` that has its text in an `abbrev` child.
  Both texts are the master's, without markup, index terms or remarks, and with any spaces collapsed.
  Case matters. An entry that's kept counts even if its `abbrev` is tagged out.
- The first such entry is the one that a message names, and that can link a warning.

### Emptied lists and sections
- The lists are `itemizedlist`, `orderedlist` and `variablelist`. The sections are `chapter`,
  `appendix`, `section`, and `sect1` to `sect5`. The root is never left out.
- A child belongs to the heading if it's DocBook's `title`, `subtitle`, `titleabbrev` or `indexterm`,
  or any DocBook element whose name ends in `info`. Any other element is content, even an empty one
  or one in another namespace. So is text, unless it's only white space, which includes a no-break
  space. Comments and processing instructions aren't.
- The text around one that's left out stays. What's left out counts as cut for spare warnings too.
- They're reported only under a written manual, sorted by line among the spare warnings, which come
  first on a tie.

### Step numbers
- Only `step` elements are numbered. One in a `stepalternatives` has the number of the step that
  offers it.
- Each step's `xreflabel` is replaced by its number, as in "Step 2.a". An `xref` that prints a step's
  number becomes a `link` with that text. A `link`'s `xrefstyle` is ignored.
- A number that's typed in a link to a step is updated if it's the link's only number, and either:
  - it's spelled just as the step's is in the master, and is the whole text or follows "step"; or
  - it follows "step", and the link has no other word, in any script. Punctuation isn't a word.
- It isn't updated if it runs into a word or a lone letter, as in "2nd", "2.Then", "2 (b)" or "24 V".
  But in "step 2 a second time", with a space before the letter, the step's own number is updated if
  neither that step nor its alternatives have substeps.
- Any other number in such a link is printed as it's typed, and reported. So is a substep's letter
  without its number, as in "step c", except that "a" and "i" aren't reported.
- In plain text, a number or a substep's letter is reported if it comes straight after "step",
  "steps", "substep" or "step no.", even with markup between them. The report gives the number's own
  line, and no manual is withheld for it.

### The check's report
- Reasons with the same line and the same printed words are one, and so are spare warnings. They're
  sorted by line, then by their words. All sorting of text is by bytes.
- A spare warning counts only for the elevators whose manuals would be written.
- The condition under each uses the fewest options that tell its elevators from the catalog's others.
  A tie goes to drive, then door. It has a clause for each combination of those options' types, and
  clauses that differ only in the last option's type are merged. The types are sorted, and then the
  clauses.
- The unused passages and the numbers that can't be updated are listed as in a run, without merging.

### Output
- Manuals are UTF-8, and have no `condition` attributes. Comments, the DOCTYPE's own declarations and
  instructions outside the root, such as `<?xml-stylesheet?>`, aren't copied. Nor are pictures, and
  their paths aren't changed.
- A passage counts as used even if its order's manual is withheld, or it's left out with an emptied
  list or section. Unused passages inside other unused ones are listed too.
- No manual replaces or removes an input. A run in which one would is refused as bad input.
- After exit code 2 or 3 there's no report.
