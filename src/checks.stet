// Finds what a cut leaves stranded. Any problem withholds the manual.
//
// A step, a warning or an alternative that's kept with nothing to say is *silenced*. A list or a
// section that loses all its content is *emptied*, and is left out (containers.stet).
import ./book { Book, Passage, Remark, names_type }
import ./choices { Choice, is_alternative, is_named_alternative, is_offered_by_role, is_whole }
import ./citations { Citation, cites, is_right }
import ./conditions { Configuration, Option }
import ./cut { Cut, applying_to, belongs, is_emptied_for, keeps, kept_by, passages_follow_parents }
import ./master { Master }
import ./references { Reference, has_id, names_id, refers }
import ./safeguards { Safeguard, is_linked }
import ./substance { Medium, find_substance, says_something, says_uncut }
import ./tables { is_cell_of, rows_below }

pub type Problem =
  | nothing_kept
  | unknown_type(Option, ordered: Text, named: List<Text>)
  | dangling(Reference)
  | lost_warning(Safeguard)
  | lost_part_of_warning(Safeguard)
  | silenced(Size)
  | emptied_alternative(Size)
  | undecided(Choice, left: List<Size>)
  | lost_cell(Size, row: Size)
  | split_span(cell: Size)

// Any type will do for an option that no condition asks about.
spec fn is_known(passages: [Passage], option: Option, ordered: Str) -> Bool {
  names_type(passages, option, ordered)
    or every name: Text { not names_type(passages, option, name) }
}

pub spec fn types_are_known(passages: [Passage], configuration: Configuration) -> Bool {
  is_known(passages, :drive, configuration.drive)
    and is_known(passages, :door, configuration.door)
    and is_known(passages, :controller, configuration.controller)
}

pub spec fn references_resolve(passages: [Passage], kept: [Bool]) -> Bool {
  every source, referrer in passages {
    every id: Text {
      if keeps(kept, source) and names_id(referrer, id) {
        any target, named in passages { has_id(named, id) and keeps(kept, target) }
      }
    }
  }
}

spec fn keeps_entry(passages: [Passage], kept: [Bool], source: Size) -> Bool {
  opaque

  any entry: Size { cites(passages, source, entry) and keeps(kept, entry) }
}

pub spec fn citations_resolve(passages: [Passage], kept: [Bool]) -> Bool {
  every source: Size, entry: Size {
    if cites(passages, source, entry) and keeps(kept, source) {
      keeps_entry(passages, kept, source)
    }
  }
}

// A warning can cover several hazards, so it isn't enough that some of it is kept.
spec fn keeps_warning(passages: [Passage], kept: [Bool], link: Safeguard) -> Bool {
  opaque

  keeps(kept, link.warning)
    and any part: Size { is_linked(passages, link, part) and keeps(kept, part) }
}

pub spec fn work_keeps_warnings(passages: [Passage], kept: [Bool]) -> Bool {
  every link: Safeguard, part: Size {
    if is_linked(passages, link, part) and keeps(kept, link.work) {
      keeps_warning(passages, kept, link)
    }
  }
}

spec fn is_silenced_in(passages: [Passage], kept: [Bool], medium: Medium, at: Int) -> Bool {
  keeps(kept, at)
    and says_uncut(passages, medium, at)
    and not says_something(passages, kept, medium, at)
}

spec fn is_silenced(passages: [Passage], kept: [Bool], at: Int) -> Bool {
  passage = passages.get(at) else return false
  ((passage.kind is :step | :procedure | :substeps | :warning or is_named_alternative(passage))
      and is_silenced_in(passages, kept, :words_or_signs, at))
    or (passage.kind == :warning and is_silenced_in(passages, kept, :words, at))
}

pub spec fn nothing_is_silenced(passages: [Passage], kept: [Bool]) -> Bool {
  every at in 0..passages.size { not is_silenced(passages, kept, at) }
}

spec fn is_chosen(passages: [Passage], kept: [Bool], parent: Int, name: Str, at: Int) -> Bool {
  is_alternative(passages, parent, name, at) and keeps(kept, at)
}

spec fn has_one_chosen(passages: [Passage], kept: [Bool], parent: Int, name: Str) -> Bool {
  opaque

  any chosen: Size {
    is_chosen(passages, kept, parent, name, chosen) and every other: Size {
      if is_chosen(passages, kept, parent, name, other) { other == chosen }
    }
  }
}

pub spec fn choices_leave_one(passages: [Passage], kept: [Bool]) -> Bool {
  every parent: Size, name: Text, offered: Size {
    if is_alternative(passages, parent, name, offered) and keeps(kept, parent) {
      has_one_chosen(passages, kept, parent, name)
    }
  }
}

pub spec fn rows_keep_cells(passages: [Passage], kept: [Bool]) -> Bool {
  every row: Size, cell: Size {
    if is_cell_of(passages, row, cell) and keeps(kept, row) {
      keeps(kept, cell) or is_named_alternative(passages[cell])
    }
  }
}

pub spec fn spans_are_whole(passages: [Passage], kept: [Bool]) -> Bool {
  every row: Size, cell: Size {
    if is_cell_of(passages, row, cell) {
      every below in rows_below(passages, row, cell) { keeps(kept, below) == keeps(kept, row) }
    }
  }
}

pub spec fn strands_nothing(passages: [Passage], kept: [Bool]) -> Bool {
  references_resolve(passages, kept)
    and citations_resolve(passages, kept)
    and work_keeps_warnings(passages, kept)
    and nothing_is_silenced(passages, kept)
    and choices_leave_one(passages, kept)
    and rows_keep_cells(passages, kept)
    and spans_are_whole(passages, kept)
}

pub spec fn no_alternative_is_emptied(passages: [Passage], configuration: Configuration) -> Bool {
  every at, passage in passages {
    if is_emptied_for(passages, configuration, at) { not is_named_alternative(passage) }
  }
}

// Whether the master gives no reason to withhold this elevator's manual. This speaks only of the
// markup, and not of any catalog or of the lists that Master has worked out.
pub spec fn cuts_soundly(passages: [Passage], configuration: Configuration) -> Bool {
  opaque

  belongs(passages, configuration, 0)
    and types_are_known(passages, configuration)
    and strands_nothing(passages, applying_to(passages, configuration))
    and no_alternative_is_emptied(passages, configuration)
    and strands_nothing(passages, kept_by(passages, configuration))
}

pub fn find_problems(cut: Cut) -> List<Problem> {
  claim result.is_empty() == cuts_soundly(cut.master.book.passages, cut.configuration)

  if not cut.applies[0] { return [:nothing_kept] }

  // Other problems would only be the results of a misspelled type.
  unknown = unknown_types(cut)
  if not unknown.is_empty() { return unknown }

  // The conditions are judged by themselves, or leaving out a section could hide its faults.
  problems = stranded_passages(cut.master, cut.applies) + broken_groups(cut.master, cut.applies)
  if not cut.emptied.has(true) { return problems }

  known = Set.of(problems)
  problems + stranded_by_leaving_out(cut).filter(problem => not is_repeat(problem, known))
}

// An alternative can be both silenced and emptied, which a report puts in the same words.
fn is_repeat(problem: Problem, known: Set<Problem>) -> Bool {
  known.has(problem) or (problem is :emptied_alternative(at) and known.has(:silenced(at)))
}

// An emptied list or section takes its heading with it, and the rest may need either of them.
fn stranded_by_leaving_out(cut: Cut) -> List<Problem> {
  spec passages = cut.master.book.passages
  claim if strands_nothing(passages, cut.applies) {
    result.is_empty()
      == (strands_nothing(passages, cut.kept)
        and no_alternative_is_emptied(passages, cut.configuration))
  }

  proof choices_stay_decided(cut)
  proof tables_stay_whole(cut)
  stranded_passages(cut.master, cut.kept) + emptied_alternatives(cut)
}

// These checks run both before and after the emptied lists and sections are left out. A new check
// belongs here, unless leaving them out is proved not to upset it.
fn stranded_passages(master: Master, kept: [Bool]) -> List<Problem> {
  spec passages = master.book.passages
  proved require kept.size == passages.size
  claim result.is_empty()
    == (work_keeps_warnings(passages, kept)
      and references_resolve(passages, kept)
      and citations_resolve(passages, kept)
      and nothing_is_silenced(passages, kept))

  lost_warnings(master, kept)
    + dangling_references(master, kept)
    + dangling_citations(master, kept)
    + silenced_passages(master, kept)
}

// These only run before, and `choices_stay_decided` and `tables_stay_whole` say why that's enough.
fn broken_groups(master: Master, kept: [Bool]) -> List<Problem> {
  spec passages = master.book.passages
  proved require kept.size == passages.size
  claim result.is_empty()
    == (choices_leave_one(passages, kept)
      and rows_keep_cells(passages, kept)
      and spans_are_whole(passages, kept))

  undecided_choices(master, kept) + lost_cells(master, kept) + split_spans(master, kept)
}

proof fn choices_stay_decided(cut: Cut) {
  spec passages = cut.master.book.passages
  claim if choices_leave_one(passages, cut.applies)
      and no_alternative_is_emptied(passages, cut.configuration) {
    choices_leave_one(passages, cut.kept)
  }

  passages_follow_parents(cut)
  prove every parent: Size, name: Text, at: Size {
    if no_alternative_is_emptied(passages, cut.configuration) and cut.has(parent) {
      is_chosen(passages, cut.kept, parent, name, at)
        == is_chosen(passages, cut.applies, parent, name, at)
    }
  }
}

// A row or a cell is only left out with all its siblings.
proof fn tables_stay_whole(cut: Cut) {
  spec passages = cut.master.book.passages
  claim if rows_keep_cells(passages, cut.applies) { rows_keep_cells(passages, cut.kept) }
  claim if spans_are_whole(passages, cut.applies) { spans_are_whole(passages, cut.kept) }

  passages_follow_parents(cut)
}

fn emptied_alternatives(cut: Cut) -> List<Problem> {
  claim result.is_empty() == no_alternative_is_emptied(cut.master.book.passages, cut.configuration)

  var problems = List<Problem>()
  for at, passage in cut.master.book.passages {
    if cut.emptied[at] and is_offered_by_role(passage) { problems.push(:emptied_alternative(at)) }
  }

  problems
}

fn unknown_types(cut: Cut) -> List<Problem> {
  claim result.is_empty() == types_are_known(cut.master.book.passages, cut.configuration)

  var problems = List<Problem>()
  for option in Option.all {
    if unknown_type(cut.master, option, cut.configuration.type_of(option)) is some(problem) {
      problems.push(problem)
    }
  }

  problems
}

fn unknown_type(master: Master, option: Option, ordered: Str) -> Problem? {
  claim (result is none) == is_known(master.book.passages, option, ordered)

  named = master.named_types[option]
  if named.is_empty() or named.has(ordered) { return none }
  :unknown_type(option, ordered, named.keys().sorted())
}

fn lost_warnings(master: Master, kept: [Bool]) -> List<Problem> {
  proved require kept.size == master.book.passages.size
  claim result.is_empty() == work_keeps_warnings(master.book.passages, kept)

  var problems = List<Problem>()
  for link, parts in master.safeguards {
    invariant problems.is_empty() == every done, _ in master.safeguards {
      _rest.has(done)
        or not keeps(kept, done.work)
        or keeps_warning(master.book.passages, kept, done)
    }

    invariant problems.is_empty() or not work_keeps_warnings(master.book.passages, kept)

    if not kept[link.work] { continue }

    prove is_linked(master.book.passages, link, parts[0])
    if not kept[link.warning] {
      problems.push(:lost_warning(link))
    } else if not parts.any(part => kept[part]) {
      problems.push(:lost_part_of_warning(link))
    }
  }

  problems
}

fn dangling_references(master: Master, kept: [Bool]) -> List<Problem> {
  proved require kept.size == master.book.passages.size
  claim result.is_empty() == references_resolve(master.book.passages, kept)

  proof listed_references_decide(master, kept)
  master.references
    .filter(reference => kept[reference.source] and not kept[reference.target])
    .map(reference => Problem.dangling(reference))
}

// Each id that's named is on exactly one element, so the list of references says it all.
pub proof fn listed_references_decide(master: Master, kept: [Bool]) {
  spec passages = master.book.passages
  claim references_resolve(passages, kept) == every reference in master.references {
    if keeps(kept, reference.source) { keeps(kept, reference.target) }
  }

  // A name and the element that has it are in the list.
  prove every source, referrer in passages {
    every target, named in passages {
      every id: Text {
        if names_id(referrer, id) and has_id(named, id) {
          master.references.has(Reference { source, target })
        }
      }
    }
  }

  // And the list has nothing else.
  prove every reference in master.references {
    refers(passages, reference.source, reference.target)
  }
}

fn dangling_citations(master: Master, kept: [Bool]) -> List<Problem> {
  proved require kept.size == master.book.passages.size
  claim result.is_empty() == citations_resolve(master.book.passages, kept)

  var problems = List<Problem>()
  for done, citation in master.citations {
    invariant problems.is_empty() == every earlier in master.citations[..done] {
      if keeps(kept, earlier.reference.source) {
        keeps_entry(master.book.passages, kept, earlier.reference.source)
      }
    }

    if kept[citation.reference.source] and not has_entry(master, kept, citation) {
      problems.push(:dangling(citation.reference))
    }
  }

  problems
}

fn has_entry(master: Master, kept: [Bool], citation: Citation) -> Bool {
  proved require kept.size == master.book.passages.size
  proved require is_right(master.book.passages, citation)
  claim result == keeps_entry(master.book.passages, kept, citation.reference.source)

  entries = master.entries[citation.abbrev]
  prove every entry: Size {
    entries.has(entry) == cites(master.book.passages, citation.reference.source, entry)
  }

  entries.any(entry => kept[entry])
}

fn silenced_passages(master: Master, kept: [Bool]) -> List<Problem> {
  proved require kept.size == master.book.passages.size
  claim result.is_empty() == nothing_is_silenced(master.book.passages, kept)

  has_substance = find_substance(master.book, master.statements, kept, :words_or_signs)
  has_words = find_substance(master.book, master.statements, kept, :words)

  var problems = List<Problem>()
  for at, passage in master.book.passages {
    invariant problems.is_empty()
      == every done in 0..at { not is_silenced(master.book.passages, kept, done) }

    if not kept[at] { continue }

    loses_all = master.has_substance[at] and not has_substance[at]
    loses_words = master.has_words[at] and not has_words[at]
    is_problem = match passage.kind {
      :step | :procedure | :substeps => loses_all
      :warning => loses_all or loses_words
      else => loses_all and is_offered_by_role(passage)
    }

    if is_problem { problems.push(:silenced(at)) }
  }

  problems
}

fn undecided_choices(master: Master, kept: [Bool]) -> List<Problem> {
  proved require kept.size == master.book.passages.size
  claim result.is_empty() == choices_leave_one(master.book.passages, kept)

  var problems = List<Problem>()
  for done, choice in master.choices {
    invariant problems.is_empty() == every earlier in master.choices[..done] {
      if keeps(kept, earlier.parent) {
        has_one_chosen(master.book.passages, kept, earlier.parent, earlier.name)
      }
    }

    left = alternatives_left(master, kept, choice)
    if kept[choice.parent] and left.size != 1 { problems.push(:undecided(choice, left)) }
  }

  problems
}

fn alternatives_left(master: Master, kept: [Bool], choice: Choice) -> List<Size> {
  proved require kept.size == master.book.passages.size
  proved require is_whole(master.book.passages, choice)
  claim (result.size == 1) == has_one_chosen(master.book.passages, kept, choice.parent, choice.name)

  left = choice.alternatives.filter(at => kept[at])
  prove every at: Size {
    left.has(at) == is_chosen(master.book.passages, kept, choice.parent, choice.name, at)
  }

  prove if left.size > 0 { left.has(left[0]) }
  prove if left.size > 1 { left[0] < left[1] and left.has(left[1]) }
  left
}

fn lost_cells(master: Master, kept: [Bool]) -> List<Problem> {
  proved require kept.size == master.book.passages.size
  claim result.is_empty() == rows_keep_cells(master.book.passages, kept)

  master.cells
    .filter(cell => {
      kept[cell.row] and not kept[cell.at] and not is_offered_by_role(master.book.passages[cell.at])
    })
    .map(cell => Problem.lost_cell(cell.at, cell.row))
}

fn split_spans(master: Master, kept: [Bool]) -> List<Problem> {
  proved require kept.size == master.book.passages.size
  claim result.is_empty() == spans_are_whole(master.book.passages, kept)

  master.cells
    .filter(cell => cell.rows_below.any(below => kept[below] != kept[cell.row]))
    .map(cell => Problem.split_span(cell.at))
}

// A run and the check both go by this.
pub fn reasons_to_withhold(cut: Cut) -> List<Remark> {
  claim result.is_empty() == cuts_soundly(cut.master.book.passages, cut.configuration)

  find_problems(cut).map(problem => problem.explain(cut.master.book))
}

pub fn Problem.explain(self, book: Book) -> Remark {
  match self {
    :nothing_kept => book.remark(0, "doesn't apply to this elevator")
    :unknown_type(option, ordered, named) => Remark {
      line: book.passages[0].line,
      message: "no condition names the {option.name} type \"{ordered}\", only {named.join(", ")}",
    }
    :dangling(reference) =>
      book.remark(reference.source, "points to {book.locate(reference.target)}, which is cut")
    :lost_warning(link) => book.remark(link.work, "is kept, but {book.locate(link.warning)} is cut")
    :lost_part_of_warning(link) =>
      book.remark(link.work, "is kept, but its part of {book.locate(link.warning)} is cut")
    :silenced(at) if book.passages[at].kind is :procedure | :substeps =>
      book.remark(at, "is kept, but has no step left to do")
    :silenced(at) | :emptied_alternative(at) =>
      book.remark(at, "is kept, but all that it says is cut")
    :lost_cell(cell, row) => book.remark(row, "is kept, but {book.locate(cell)} is cut")
    :split_span(cell) => book.remark(cell, "spans rows of which only some are kept")
    :undecided(choice, left) => {
      lines = left.map(at => "{book.passages[at].line}").join(", ")
      outcome = if left.is_empty() {
        "no alternative"
      } else {
        "{left.size} alternatives, on lines {lines}"
      }

      Remark {
        line: book.passages[choice.alternatives[0]].line,
        message: "{choice.name} leaves {outcome}",
      }
    }
  }
}

// Finds the warnings that are kept though all their work is cut. A spare warning hurts nobody, so
// this isn't a problem, but its writer has probably forgotten to tag it.
pub fn spare_warnings(cut: Cut) -> List<Remark> {
  var is_needed = Map<Size, Bool>()
  for link, _ in cut.master.safeguards {
    if not cut.kept[link.warning] { continue }
    edit has_work = is_needed.get_or_insert(link.warning, false)
    if cut.kept[link.work] { has_work = true }
  }

  is_needed.filter_map((warning, has_work) => {
    if has_work {
      none
    } else {
      cut.master.book.remark(warning, "is kept, but all its steps are cut")
    }
  })
}
