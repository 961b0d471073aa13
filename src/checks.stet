// Finds what a cut leaves stranded. Any problem withholds the manual.
import ./book { Book, Passage, Remark, names_type }
import ./choices { Choice, is_alternative, is_named_alternative, is_offered_by_role, is_whole }
import ./citations { Citation, cites, is_right }
import ./conditions { Configuration, Option }
import ./cut { Cut, belongs, kept_by }
import ./master { Master }
import ./references { Reference, has_id, names_id, refers }
import ./safeguards { Safeguard, is_linked }
import ./substance { Medium, find_substance, says_something, says_uncut }
import ./tables { is_cell_of, rows_below }

pub type Problem =
  | nothing_kept
  | unknown_type(Option, ordered: Text, named: List<Text>)
  | dangling(Reference)
  | lost_warning(Safeguard)
  | lost_part_of_warning(Safeguard)
  | emptied(Size)
  | undecided(Choice, left: List<Size>)
  | lost_cell(Size, row: Size)
  | split_span(cell: Size)

// Any type will do for an option that no condition asks about.
spec fn is_known(passages: [Passage], option: Option, ordered: Str) -> Bool {
  names_type(passages, option, ordered)
    or every name: Text { not names_type(passages, option, name) }
}

pub spec fn types_are_known(passages: [Passage], configuration: Configuration) -> Bool {
  is_known(passages, :drive, configuration.drive)
    and is_known(passages, :door, configuration.door)
    and is_known(passages, :controller, configuration.controller)
}

pub spec fn references_resolve(passages: [Passage], configuration: Configuration) -> Bool {
  every source, referrer in passages {
    every id: Text {
      if belongs(passages, configuration, source) and names_id(referrer, id) {
        any target, named in passages {
          has_id(named, id) and belongs(passages, configuration, target)
        }
      }
    }
  }
}

spec fn keeps_entry(passages: [Passage], configuration: Configuration, source: Size) -> Bool {
  opaque

  any entry: Size {
    cites(passages, source, entry) and belongs(passages, configuration, entry)
  }
}

pub spec fn citations_resolve(passages: [Passage], configuration: Configuration) -> Bool {
  every source: Size, entry: Size {
    if cites(passages, source, entry) and belongs(passages, configuration, source) {
      keeps_entry(passages, configuration, source)
    }
  }
}

// A warning can cover several hazards, so it isn't enough that some of it is kept.
spec fn keeps_warning(passages: [Passage], configuration: Configuration, link: Safeguard) -> Bool {
  opaque

  belongs(passages, configuration, link.warning) and any part: Size {
    is_linked(passages, link, part) and belongs(passages, configuration, part)
  }
}

pub spec fn work_keeps_warnings(passages: [Passage], configuration: Configuration) -> Bool {
  every link: Safeguard, part: Size {
    if is_linked(passages, link, part) and belongs(passages, configuration, link.work) {
      keeps_warning(passages, configuration, link)
    }
  }
}

spec fn falls_silent(
  passages: [Passage],
  configuration: Configuration,
  medium: Medium,
  at: Int,
) -> Bool {
  belongs(passages, configuration, at)
    and says_uncut(passages, medium, at)
    and not says_something(passages, kept_by(passages, configuration), medium, at)
}

spec fn is_emptied(passages: [Passage], configuration: Configuration, at: Int) -> Bool {
  passage = passages.get(at) else return false
  ((passage.kind is :step | :procedure | :substeps | :warning or is_named_alternative(passage))
      and falls_silent(passages, configuration, :words_or_signs, at))
    or (passage.kind == :warning and falls_silent(passages, configuration, :words, at))
}

pub spec fn nothing_is_emptied(passages: [Passage], configuration: Configuration) -> Bool {
  every at in 0..passages.size { not is_emptied(passages, configuration, at) }
}

spec fn is_chosen(
  passages: [Passage],
  configuration: Configuration,
  parent: Int,
  name: Str,
  at: Int,
) -> Bool {
  is_alternative(passages, parent, name, at) and belongs(passages, configuration, at)
}

spec fn has_one_chosen(
  passages: [Passage],
  configuration: Configuration,
  parent: Int,
  name: Str,
) -> Bool {
  opaque

  any chosen: Size {
    is_chosen(passages, configuration, parent, name, chosen) and every other: Size {
      if is_chosen(passages, configuration, parent, name, other) { other == chosen }
    }
  }
}

pub spec fn choices_leave_one(passages: [Passage], configuration: Configuration) -> Bool {
  every parent: Size, name: Text, offered: Size {
    if is_alternative(passages, parent, name, offered)
        and belongs(passages, configuration, parent) {
      has_one_chosen(passages, configuration, parent, name)
    }
  }
}

pub spec fn rows_keep_cells(passages: [Passage], configuration: Configuration) -> Bool {
  every row: Size, cell: Size {
    if is_cell_of(passages, row, cell) and belongs(passages, configuration, row) {
      belongs(passages, configuration, cell) or is_named_alternative(passages[cell])
    }
  }
}

pub spec fn spans_are_whole(passages: [Passage], configuration: Configuration) -> Bool {
  every row: Size, cell: Size {
    if is_cell_of(passages, row, cell) {
      every below in rows_below(passages, row, cell) {
        belongs(passages, configuration, below) == belongs(passages, configuration, row)
      }
    }
  }
}

// This speaks only of the markup, and not of the lists that Master has worked out from it.
pub spec fn is_fit_to_issue(passages: [Passage], configuration: Configuration) -> Bool {
  opaque

  belongs(passages, configuration, 0)
    and types_are_known(passages, configuration)
    and references_resolve(passages, configuration)
    and citations_resolve(passages, configuration)
    and work_keeps_warnings(passages, configuration)
    and nothing_is_emptied(passages, configuration)
    and choices_leave_one(passages, configuration)
    and rows_keep_cells(passages, configuration)
    and spans_are_whole(passages, configuration)
}

pub fn find_problems(cut: Cut) -> List<Problem> {
  claim result.is_empty() == is_fit_to_issue(cut.master.book.passages, cut.configuration)

  if not cut.kept[0] { return [:nothing_kept] }

  // Other problems would only be the results of a misspelled type.
  unknown = unknown_types(cut)
  if not unknown.is_empty() { return unknown }

  lost_warnings(cut)
    + dangling_references(cut)
    + dangling_citations(cut)
    + emptied_passages(cut)
    + undecided_choices(cut)
    + lost_cells(cut)
    + split_spans(cut)
}

fn unknown_types(cut: Cut) -> List<Problem> {
  claim result.is_empty() == types_are_known(cut.master.book.passages, cut.configuration)

  var problems = List<Problem>()
  for option in Option.all {
    if unknown_type(cut.master, option, cut.configuration.type_of(option)) is some(problem) {
      problems.push(problem)
    }
  }

  problems
}

fn unknown_type(master: Master, option: Option, ordered: Str) -> Problem? {
  claim (result is none) == is_known(master.book.passages, option, ordered)

  named = master.named_types[option]
  if named.is_empty() or named.has(ordered) { return none }
  :unknown_type(option, ordered, named.keys().sorted())
}

fn lost_warnings(cut: Cut) -> List<Problem> {
  claim result.is_empty() == work_keeps_warnings(cut.master.book.passages, cut.configuration)

  var problems = List<Problem>()
  for link, parts in cut.master.safeguards {
    invariant problems.is_empty() == every done, _ in cut.master.safeguards {
      _rest.has(done)
        or not cut.has(done.work)
        or keeps_warning(cut.master.book.passages, cut.configuration, done)
    }

    invariant problems.is_empty()
      or not work_keeps_warnings(cut.master.book.passages, cut.configuration)

    if not cut.kept[link.work] { continue }

    prove is_linked(cut.master.book.passages, link, parts[0])
    if not cut.kept[link.warning] {
      problems.push(:lost_warning(link))
    } else if not parts.any(part => cut.kept[part]) {
      problems.push(:lost_part_of_warning(link))
    }
  }

  problems
}

fn dangling_references(cut: Cut) -> List<Problem> {
  claim result.is_empty() == references_resolve(cut.master.book.passages, cut.configuration)

  proof listed_references_decide(cut.master, cut.configuration)
  cut.master.references
    .filter(reference => cut.kept[reference.source] and not cut.kept[reference.target])
    .map(reference => Problem.dangling(reference))
}

// Each id that's named is on exactly one element, so the list of references says it all.
pub proof fn listed_references_decide(master: Master, configuration: Configuration) {
  spec passages = master.book.passages
  claim references_resolve(passages, configuration) == every reference in master.references {
    if belongs(passages, configuration, reference.source) {
      belongs(passages, configuration, reference.target)
    }
  }

  // A name and the element that has it are in the list.
  prove every source, referrer in passages {
    every target, named in passages {
      every id: Text {
        if names_id(referrer, id) and has_id(named, id) {
          master.references.has(Reference { source, target })
        }
      }
    }
  }

  // And the list has nothing else.
  prove every reference in master.references {
    refers(passages, reference.source, reference.target)
  }
}

fn dangling_citations(cut: Cut) -> List<Problem> {
  claim result.is_empty() == citations_resolve(cut.master.book.passages, cut.configuration)

  var problems = List<Problem>()
  for done, citation in cut.master.citations {
    invariant problems.is_empty() == every earlier in cut.master.citations[..done] {
      if cut.has(earlier.reference.source) {
        keeps_entry(cut.master.book.passages, cut.configuration, earlier.reference.source)
      }
    }

    if cut.kept[citation.reference.source] and not has_entry(cut, citation) {
      problems.push(:dangling(citation.reference))
    }
  }

  problems
}

fn has_entry(cut: Cut, citation: Citation) -> Bool {
  proved require is_right(cut.master.book.passages, citation)
  claim result
    == keeps_entry(cut.master.book.passages, cut.configuration, citation.reference.source)

  entries = cut.master.entries[citation.abbrev]
  prove every entry: Size {
    entries.has(entry) == cites(cut.master.book.passages, citation.reference.source, entry)
  }

  entries.any(entry => cut.kept[entry])
}

fn emptied_passages(cut: Cut) -> List<Problem> {
  claim result.is_empty() == nothing_is_emptied(cut.master.book.passages, cut.configuration)

  has_substance = find_substance(cut.master.book, cut.kept, :words_or_signs)
  has_words = find_substance(cut.master.book, cut.kept, :words)

  var problems = List<Problem>()
  for at, passage in cut.master.book.passages {
    invariant problems.is_empty() == every done in 0..at {
      not is_emptied(cut.master.book.passages, cut.configuration, done)
    }

    loses_all = cut.master.has_substance[at] and not has_substance[at]
    loses_words = cut.master.has_words[at] and not has_words[at]
    is_hollow = match passage.kind {
      :step | :procedure | :substeps => loses_all
      :warning => loses_all or loses_words
      else => loses_all and is_offered_by_role(passage)
    }

    if cut.kept[at] and is_hollow { problems.push(:emptied(at)) }
  }

  problems
}

fn undecided_choices(cut: Cut) -> List<Problem> {
  claim result.is_empty() == choices_leave_one(cut.master.book.passages, cut.configuration)

  var problems = List<Problem>()
  for done, choice in cut.master.choices {
    invariant problems.is_empty() == every earlier in cut.master.choices[..done] {
      if belongs(cut.master.book.passages, cut.configuration, earlier.parent) {
        has_one_chosen(cut.master.book.passages, cut.configuration, earlier.parent, earlier.name)
      }
    }

    left = alternatives_left(cut, choice)
    if cut.kept[choice.parent] and left.size != 1 { problems.push(:undecided(choice, left)) }
  }

  problems
}

fn alternatives_left(cut: Cut, choice: Choice) -> List<Size> {
  proved require is_whole(cut.master.book.passages, choice)
  claim (result.size == 1)
    == has_one_chosen(cut.master.book.passages, cut.configuration, choice.parent, choice.name)

  left = choice.alternatives.filter(at => cut.kept[at])
  prove every at: Size {
    left.has(at)
      == is_chosen(cut.master.book.passages, cut.configuration, choice.parent, choice.name, at)
  }

  prove if left.size > 0 { left.has(left[0]) }
  prove if left.size > 1 { left[0] < left[1] and left.has(left[1]) }
  left
}

fn lost_cells(cut: Cut) -> List<Problem> {
  claim result.is_empty() == rows_keep_cells(cut.master.book.passages, cut.configuration)

  cut.master.cells
    .filter(cell => {
      cut.kept[cell.row]
        and not cut.kept[cell.at]
        and not is_offered_by_role(cut.master.book.passages[cell.at])
    })
    .map(cell => Problem.lost_cell(cell.at, cell.row))
}

fn split_spans(cut: Cut) -> List<Problem> {
  claim result.is_empty() == spans_are_whole(cut.master.book.passages, cut.configuration)

  cut.master.cells
    .filter(cell => cell.rows_below.any(below => cut.kept[below] != cut.kept[cell.row]))
    .map(cell => Problem.split_span(cell.at))
}

// A run and the check both go by this.
pub fn reasons_to_withhold(cut: Cut) -> List<Remark> {
  claim result.is_empty() == is_fit_to_issue(cut.master.book.passages, cut.configuration)

  find_problems(cut).map(problem => problem.explain(cut.master.book))
}

pub fn Problem.explain(self, book: Book) -> Remark {
  match self {
    :nothing_kept => book.remark(0, "doesn't apply to this elevator")
    :unknown_type(option, ordered, named) => Remark {
      line: book.passages[0].line,
      message: "no condition names the {option.name} type \"{ordered}\", only {named.join(", ")}",
    }
    :dangling(reference) =>
      book.remark(reference.source, "points to {book.locate(reference.target)}, which is cut")
    :lost_warning(link) => book.remark(link.work, "is kept, but {book.locate(link.warning)} is cut")
    :lost_part_of_warning(link) =>
      book.remark(link.work, "is kept, but its part of {book.locate(link.warning)} is cut")
    :emptied(at) if book.passages[at].kind is :procedure | :substeps =>
      book.remark(at, "is kept, but has no step left to do")
    :emptied(at) => book.remark(at, "is kept, but all that it says is cut")
    :lost_cell(cell, row) => book.remark(row, "is kept, but {book.locate(cell)} is cut")
    :split_span(cell) => book.remark(cell, "spans rows of which only some are kept")
    :undecided(choice, left) => {
      lines = left.map(at => "{book.passages[at].line}").join(", ")
      outcome = if left.is_empty() {
        "no alternative"
      } else {
        "{left.size} alternatives, on lines {lines}"
      }

      Remark {
        line: book.passages[choice.alternatives[0]].line,
        message: "{choice.name} leaves {outcome}",
      }
    }
  }
}

// Finds the warnings that are kept though all their work is cut. A spare warning hurts nobody, so
// this isn't a problem, but its writer has probably forgotten to tag it.
pub fn spare_warnings(cut: Cut) -> List<Remark> {
  var is_needed = Map<Size, Bool>()
  for link, _ in cut.master.safeguards {
    if not cut.kept[link.warning] { continue }
    edit has_work = is_needed.get_or_insert(link.warning, false)
    if cut.kept[link.work] { has_work = true }
  }

  is_needed.filter_map((warning, has_work) => {
    if has_work {
      none
    } else {
      cut.master.book.remark(warning, "is kept, but all its steps are cut")
    }
  })
}
