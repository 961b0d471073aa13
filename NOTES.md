# Notes

## Rules that must always hold
1. Apart from emptied lists and sections, a passage is in my manual exactly when its own condition
   and all the enclosing ones hold.
2. I never get a manual that has a step or a procedure but lacks a warning linked to it, or
   has one that the cut has left with nothing to say.
3. Every linked reference in my manual points to something in that same manual.
4. Where the master offers alternatives, my manual has exactly one of them.
5. My steps are numbered without gaps, and a reference to a step gives that step's number, unless
   rule 14 keeps it as it's typed.
6. A passage is reported as unused exactly when no order uses it.
7. A manual that's reported as withheld isn't in the output folder, even from an earlier run, and no
   manual there is half written.
8. A row in my manual has all its cells, alternatives aside, and a cell has all the rows that it
   spans.
9. A printed citation that has an entry in the master has one in my manual.
10. The check passes exactly when every elevator in the catalog would get its manual if ordered.
11. The condition under a reason holds for exactly those of the catalog's elevators that a run would
    give that reason.
12. With a catalog, I never get a manual for an elevator outside it, or from a master that names a
    type outside it. A manual that I do get is the same as without the catalog.
13. Each list or section that's left out for being emptied is reported, or is inside one that is.
14. In a link with other words, a typed number changes only if it's the linked step's number in the
    master.
15. Whichever alternative cells I get, their row's plain cells keep their places. The exception is
    that cells of different sets may swap places, and if they name their columns or span rows, that
    can move a plain cell too.

## Other rules
### Input
- Bad input stops the run before the output folder is touched.
- A passage is tagged by DocBook's own `condition` attribute. There is no "not", so a new type never
  gets a passage that was written before it existed.
- A type's name is compared exactly, including its case, and has no spaces or invisible characters.
- An order is withheld if no condition names its type, though others for that option are named. So a
  type with no passages of its own has to be named in some condition, even if the catalog lists it.
- A master is bad input if an id is repeated or doesn't exist, a reference leads to another
  document or to two places at once, or an alternative has no other beside it. Web, mail and phone
  addresses are allowed. Links in SVG drawings are printed unchecked.
- It's bad input if a plain cell, which is one that isn't an alternative, stands between two cells
  of one set, or if two cells of one set differ as written in `colspan`, `rowspan`, `morerows`,
  `colname`, `namest`, `nameend` or `spanname`. Cells of other sets may stand between them.
- If a plain cell follows a set's cell, it's also bad input for one of that set not to be a cell, or
  not to be in the same sets as the others, since the row would have more cells or fewer.
- Each such alternative is reported once for each set, at its own line, against the set's first cell.
- A master has to be one file, with no XInclude, external entities or uses of parameter entities.
  Its DTD isn't read, but HTML's character names, such as `&mdash;`, work in the text of a master
  that has one. They mean what they do in HTML, whatever that DTD says.
- A `drive`, `door` or `controller` attribute is refused, and so is a `condition` with DocBook's
  prefix or a capital in its name, and a `role` that has both `choice:` and a semicolon. Other
  misspelled markup is passed through, as are profiling attributes such as `audience`.
- An order's number names its file, so it can't start with a dot, have a slash, or differ from
  another only in case. Other columns of the orders are ignored.

### The catalog
- It's read like the orders: columns are found by name, and other columns and blank rows are
  ignored. No manual replaces or removes it.
- It's bad input if a column is missing, a cell is blank, a name couldn't stand in a condition, or
  it has no elevators or over 10,000 different ones. Only its first fault is reported.
- A name in it can't have a semicolon, or a control character, which a report couldn't print.
- A type that it lacks is reported once for each line of the master that names it, even in a passage
  that nobody uses. The line is where the tagged element starts. A master that's bad input for
  another reason is refused for that first.
- An order outside it is withheld for that reason alone, and still counts as using its passages.

### The check
- Reasons with the same line and the same printed words are one, and so are spare warnings. They're
  sorted by line, then by their words. All sorting of text is by bytes.
- A spare warning counts only for the elevators whose manuals would be written.
- The condition under each uses the fewest options that tell its elevators from the catalog's others.
  A tie goes to drive, then door. It may also hold for elevators that aren't in the catalog.
- It has a clause for each combination of those options' types, and clauses that differ only in the
  last option's type are merged. The types are sorted, and then the clauses.
- The unused passages and the numbers that can't be updated are listed as in a run, without merging.

### Warnings
- A `warning`, a `caution` and a `danger` are warnings, and an `important` isn't.
- A warning is linked to a step if it's inside it, or either one refers to the other. The link counts
  even if the cut removes the reference. Standing before the step, or in a sidebar that the step
  refers to, isn't enough.
- A warning in a substep is linked to that substep, and not to the steps above it.
- A warning is linked to the closest procedure around it, and to one that's its next sibling in the
  master with only warnings, spaces, comments and processing instructions between. It isn't if it's
  linked to one of that procedure's steps or substeps. A nested procedure's steps are its own.
- A warning anywhere in a task's `tasksummary` or `taskprerequisites`, outside any procedure or task
  in there, counts as standing straight before each procedure that's a child of that task, even if
  they're for different elevators.
- A warning that still has no link is linked to each procedure that it refers to, or refers into.
- The role `unlinked` undoes a warning's links to procedures, and never a link to a step.
- A warning that's linked only by references is lost if the cut removes every part of it that makes
  or receives them, even if the rest of it stays.
- A warning that's kept though all its steps and procedures are cut is reported, and the manual is
  written.

### What a cut may leave
- A cut may shorten a warning, a step or an alternative, as long as it still says something.
- Punctuation, a title, a note, a tip, an `important` or a warning alone doesn't give a step
  something to say, but a picture or a reference does. The same goes for a chosen alternative. One
  that says nothing in the master is deliberate, and passes, unless it's an emptied list or section.
- Metadata says nothing. That's each DocBook element whose name ends in `info`, except `msginfo` and
  the kinds of `synopsisinfo`, which are printed.
- A picture says nothing once the cut has removed all that says something inside it. That goes for
  an `imagedata` that names no file, a `textobject`, an `alt` and each element in another namespace.
  SVG's `title`, `desc`, `metadata`, `defs` and `style` don't count.
- A warning that has words of its own in the master has to keep some. Those in its title, its links
  and its pictures' `alt` or `textobject` don't count.
- Alternatives are siblings with the same `role="choice:NAME"`, and the steps of a
  `stepalternatives` in which any step is tagged.
- The rows that a cell spans in the master are kept or cut together, even if the cell is an
  alternative that isn't chosen. A span ends with its `tbody` or other parent, and `rowspan="0"`
  reaches that far. A `morerows` or `rowspan` that isn't a count spans nothing.
- A `citation` refers to each `biblioentry` or `bibliomixed` that has its text in an `abbrev` child.
  Both texts are the master's, without markup and with any spaces collapsed, and case matters. One
  kept entry is enough. The first is the one that a message names, and that can link a warning.
  Text in an `indexterm` or a `remark` is no part of either.

### Emptied lists and sections
- The lists are `itemizedlist`, `orderedlist` and `variablelist`. The sections are `chapter`,
  `appendix`, `section`, and `sect1` to `sect5`. The root is never left out.
- A child belongs to the heading if it's DocBook's `title`, `subtitle`, `titleabbrev` or `indexterm`,
  or a DocBook element whose name ends in `info`. Any other element is content, even an empty one or
  one in another namespace.
- Text of its own is content unless it's only white space, which includes a no-break space. Comments
  and processing instructions aren't content.
- One is emptied if it has content in the master and none in this manual, where what's left out no
  longer counts. It goes with its heading, and the text around it stays.
- Only the outermost is reported, and only under a written manual. They're sorted by line among the
  spare warnings, which come first on a tie.
- What's left out counts as cut for references, citations, warnings, spare warnings and what a step,
  a warning or an alternative has to say. It still counts as used. So a reference to an emptied list
  or section withholds the manual.
- Leaving them out never saves a manual from being withheld. A reference in the heading of one still
  needs its target, and its alternatives still have to leave exactly one.
- A manual is withheld if its chosen alternative is an emptied list or section, even one that says
  nothing in the master.

### Step numbers
- Only `step` elements are numbered, as 1, 1.a, 1.a.i and so on. A step in a `stepalternatives` has
  the number of the step that offers it.
- Each step's `xreflabel` is replaced by its number, as in "Step 2.a", in every language. An `xref`
  to a step becomes a `link` with that text, unless it has an `endterm` or an `xrefstyle`. A `link`'s
  style is ignored.
- A number that's typed in a link to a step is updated if it's the link's only number, and it either
  follows the word "step" or is the whole text and matches the master's numbering. Any other is
  reported, and so is one that runs into a word or a lone letter, as in "2nd", "2.Then", "2 (b)" or
  "24 V". A substep's letter without its number, as in "step c", is reported and never updated,
  except that "a" and "i" aren't reported.
- If the link has any word besides "step", in any script, the number also has to be spelled just as
  the step's is in the master, so "see step 2a" is reported for step 2.a. Punctuation isn't a word.
- In "step 2 a second time", with a space and a lone letter after it, the number is updated if
  it's the linked step's in the master, and neither that step nor its alternatives have substeps.
- In plain text, a number or a substep's letter is reported if it comes straight after "step",
  "steps" or "substep", or after "step no.", even with markup between them. The report gives the
  number's own line, and no manual is withheld for it. Numbers in words aren't looked for.

### Output
- Manuals are UTF-8, and have no comments or `condition` attributes. Pictures aren't copied, and
  their paths aren't changed.
- An order whose manual is withheld still counts as using its passages. Unused passages inside
  other unused ones are listed too.
- Files in the output folder that belong to no listed order are left alone. Runs on one folder take
  turns.
- After exit code 2 or 3 there's no report, and earlier manuals aren't cleared out.
