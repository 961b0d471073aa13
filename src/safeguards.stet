// Finds which warnings are linked to which steps and procedures.
import ./book { Book, Kind, Passage, has_role, is_element, roles_of }
import ./citations { Citation, are_the_citations, cites_first }
import ./references { Reference, are_the_references, refers }
import ./standing { is_filler }

// A step or a procedure, and a warning that it mustn't be printed without. Both are positions.
pub data Safeguard { work: Size, warning: Size }

// The passage itself if it's of this kind, or else the closest such element around it.
pub spec fn innermost(passages: [Passage], kind: Kind, at: Int) -> Int? {
  claim if result is some(found) { passages.get(found)?.kind == kind }
  decreases max(at, 0)

  passage = try passages.get(at)
  if passage.kind == kind { return at }
  parent = try passage.parent
  if parent < at { innermost(passages, kind, parent) } else { none }
}

spec fn points(passages: [Passage], reference: Reference) -> Bool {
  opaque

  refers(passages, reference.source, reference.target)
    or cites_first(passages, reference.source, reference.target)
}

spec fn lists_all(passages: [Passage], references: [Reference]) -> Bool {
  every reference: Reference { references.has(reference) == points(passages, reference) }
}

// Whether the first position is in the step, and the second is in the warning.
pub spec fn joins(passages: [Passage], link: Safeguard, in_step: Int, in_warning: Int) -> Bool {
  innermost(passages, :step, in_step) == link.work
    and innermost(passages, :warning, in_warning) == link.warning
}

// Whether this part of the warning links it to the step. It's the whole warning if that's in the
// step, or else the warning's end of a reference from one of them to the other.
spec fn guards_step(passages: [Passage], link: Safeguard, part: Int) -> Bool {
  opaque

  is_inside(passages, link, part) or any reference: Reference {
    points(passages, reference) and spans(passages, link, part, reference)
  }
}

spec fn is_inside(passages: [Passage], link: Safeguard, part: Int) -> Bool {
  part == link.warning and joins(passages, link, part, part)
}

spec fn spans(passages: [Passage], link: Safeguard, part: Int, reference: Reference) -> Bool {
  (part == reference.target and joins(passages, link, reference.source, part))
    or (part == reference.source and joins(passages, link, reference.target, part))
}

spec fn is_warning_or_blank(passage: Passage) -> Bool {
  match passage.content {
    :element(_) => passage.kind == :warning
    :text(text) => text.is_blank()
    :instruction(_) => true
  }
}

// The procedure that's the parent's next child from `at` on, if only warnings come first.
spec fn procedure_ahead(passages: [Passage], parent: Size?, at: Int) -> Int? {
  decreases max(passages.size - at, 0)

  passage = try passages.get(at)
  if passage.parent != parent or is_warning_or_blank(passage) {
    return procedure_ahead(passages, parent, at + 1)
  }

  if passage.kind == :procedure { at } else { none }
}

// The task whose summary or prerequisites hold the passage, outside any procedure or task in there.
spec fn task_introduced_by(passages: [Passage], at: Int) -> Int? {
  decreases max(at, 0)

  passage = try passages.get(at)
  parent = try passage.parent
  if passage.kind == :procedure or is_element(passage.content, "task") or parent >= at {
    return none
  }

  is_introduction =
    is_element(passage.content, "tasksummary") or is_element(passage.content, "taskprerequisites")
  if is_introduction and is_element(passages[parent].content, "task") { return parent }
  task_introduced_by(passages, parent)
}

spec fn is_procedure_of(passages: [Passage], task: Int?, at: Int) -> Bool {
  passages.get(at) is some(passage)
    and passage.kind == :procedure
    and passage.parent is some(parent)
    and task == parent
}

spec fn guards_step_of(passages: [Passage], procedure: Int, warning: Size) -> Bool {
  opaque

  any link: Safeguard, part: Size {
    link.warning == warning
      and guards_step(passages, link, part)
      and innermost(passages, :procedure, link.work) == procedure
  }
}

// The role says that only some of the elevators that have the procedure have the hazard.
spec fn may_guard_procedure(passages: [Passage], warning: Int) -> Bool {
  passages.get(warning) is some(passage)
    and passage.kind == :warning
    and not has_role(passage, "unlinked")
}

// Whether the warning is in the procedure, straight before it or in its task's introduction, and
// isn't about particular steps.
spec fn heads(passages: [Passage], link: Safeguard) -> Bool {
  opaque

  may_guard_procedure(passages, link.warning)
    and (innermost(passages, :procedure, link.warning) == link.work
      or procedure_ahead(passages, passages.get(link.warning)?.parent, link.warning) == link.work
      or is_procedure_of(passages, task_introduced_by(passages, link.warning), link.work))
    and not guards_step_of(passages, link.work, link.warning)
}

spec fn is_placed(passages: [Passage], link: Safeguard, part: Int) -> Bool {
  guards_step(passages, link, part) or (part == link.warning and heads(passages, link))
}

spec fn has_place(passages: [Passage], warning: Size) -> Bool {
  opaque

  any link: Safeguard, part: Size { link.warning == warning and is_placed(passages, link, part) }
}

// Whether a warning that has no other link refers to the procedure, from this part of it.
spec fn names_procedure(
  passages: [Passage],
  link: Safeguard,
  part: Int,
  reference: Reference,
) -> Bool {
  part == reference.source
    and innermost(passages, :warning, part) == link.warning
    and innermost(passages, :procedure, reference.target) == link.work
    and may_guard_procedure(passages, link.warning)
    and not has_place(passages, link.warning)
}

// Whether this part of the warning links it to the step or the procedure.
pub spec fn is_linked(passages: [Passage], link: Safeguard, part: Int) -> Bool {
  opaque

  is_placed(passages, link, part) or any reference: Reference {
    points(passages, reference) and names_procedure(passages, link, part, reference)
  }
}

// Each safeguard, with the parts of its warning that link it to its work.
pub type Safeguards = Map<Safeguard, List<Size>>

spec fn lists(safeguards: Safeguards, link: Safeguard, part: Size) -> Bool {
  safeguards.get(link) is some(parts) and parts.has(part)
}

pub spec fn are_the_safeguards(passages: [Passage], safeguards: Safeguards) -> Bool {
  (every _, parts in safeguards { not parts.is_empty() }) and every link: Safeguard, part: Size {
    lists(safeguards, link, part) == is_linked(passages, link, part)
  }
}

pub fn find_safeguards(book: Book, by_id: [Reference], citations: [Citation]) -> Safeguards {
  proved require are_the_references(book.passages, by_id)
  proved require are_the_citations(book.passages, citations)
  claim are_the_safeguards(book.passages, result)

  references = by_id + citations.map(citation => citation.reference)
  var links = link_to_steps(book, references)
  link_to_headed_procedures(edit links, book)
  link_to_named_procedures(edit links, book, references)
  links
}

fn link_to_steps(book: Book, references: [Reference]) -> Safeguards {
  proved require lists_all(book.passages, references)
  claim every _, parts in result { not parts.is_empty() }
  claim every link: Safeguard, part: Size {
    lists(result, link, part) == guards_step(book.passages, link, part)
  }

  steps = innermost_of_each(book, :step)
  warnings = innermost_of_each(book, :warning)
  var links = Map<Safeguard, List<Size>>()
  for at in 0..book.passages.size {
    invariant every link: Safeguard, part: Size {
      lists(links, link, part) == (part < at and is_inside(book.passages, link, part))
    }

    if warnings[at] == at { add_link(edit links, steps[at], at, at) }
  }

  for done, reference in references {
    invariant every link: Safeguard, part: Size {
      lists(links, link, part)
        == (is_inside(book.passages, link, part)
          or any earlier in references[..done] { spans(book.passages, link, part, earlier) })
    }

    Reference { source, target } = reference
    add_link(edit links, steps[source], warnings[target], target)
    add_link(edit links, steps[target], warnings[source], source)
  }

  links
}

fn link_to_headed_procedures(edit links: Safeguards, book: Book) {
  proved require every _, parts in links { not parts.is_empty() }
  proved require every link: Safeguard, part: Size {
    lists(links, link, part) == guards_step(book.passages, link, part)
  }

  claim every _, parts in links { not parts.is_empty() }
  claim every link: Safeguard, part: Size {
    lists(links, link, part) == is_placed(book.passages, link, part)
  }

  around = innermost_of_each(book, :procedure)
  ahead = procedures_ahead(book)
  tasks = tasks_introduced(book)
  by_parent = procedures_by_parent(book)
  about_steps = Set.of(links.keys().map(link => (around[link.work], link.warning)))
  prove every link, parts in links { guards_step(book.passages, link, parts[0]) }
  prove every procedure: Size, warning: Size {
    about_steps.has((procedure, warning)) == guards_step_of(book.passages, procedure, warning)
  }

  for warning, passage in book.passages {
    invariant every _, parts in links { not parts.is_empty() }
    invariant every link: Safeguard, part: Size {
      lists(links, link, part)
        == (guards_step(book.passages, link, part)
          or (part < warning and part == link.warning and heads(book.passages, link)))
    }

    if passage.kind != :warning or is_unlinked(passage) { continue }

    var headed = List<Size>()
    if around[warning] is some(procedure) { headed.push(procedure) }
    if ahead[warning] is some(procedure) { headed.push(procedure) }
    if tasks[warning] is some(task) and by_parent.get(task) is some(own) { headed.extend(own) }
    prove every work: Size {
      (headed.has(work) and not about_steps.has((work, warning)))
        == heads(book.passages, Safeguard { work, warning })
    }

    spec before = links
    for done, procedure in headed {
      invariant every _, parts in links { not parts.is_empty() }
      invariant every link: Safeguard, part: Size {
        lists(links, link, part)
          == (lists(before, link, part)
            or (part == warning
              and part == link.warning
              and headed[..done].has(link.work)
              and heads(book.passages, link)))
      }

      if not about_steps.has((procedure, warning)) {
        add_link(edit links, procedure, warning, warning)
      }
    }
  }
}

fn link_to_named_procedures(edit links: Safeguards, book: Book, references: [Reference]) {
  proved require lists_all(book.passages, references)
  proved require every _, parts in links { not parts.is_empty() }
  proved require every link: Safeguard, part: Size {
    lists(links, link, part) == is_placed(book.passages, link, part)
  }

  claim are_the_safeguards(book.passages, links)

  procedures = innermost_of_each(book, :procedure)
  warnings = innermost_of_each(book, :warning)
  placed = Set.of(links.keys().map(link => link.warning))
  prove every link, parts in links { is_placed(book.passages, link, parts[0]) }
  prove every warning: Size { placed.has(warning) == has_place(book.passages, warning) }

  for done, reference in references {
    invariant every _, parts in links { not parts.is_empty() }
    invariant every link: Safeguard, part: Size {
      lists(links, link, part)
        == (is_placed(book.passages, link, part) or any earlier in references[..done] {
          names_procedure(book.passages, link, part, earlier)
        })
    }

    warning = warnings[reference.source] else continue
    if not placed.has(warning) and not is_unlinked(book.passages[warning]) {
      add_link(edit links, procedures[reference.target], warning, reference.source)
    }
  }
}

fn is_unlinked(warning: Passage) -> Bool { roles_of(warning).has("unlinked") }

fn add_link(edit links: Safeguards, in_work: Size?, in_warning: Size?, part: Size) {
  claim if every _, parts in old links { not parts.is_empty() } {
    every _, parts in links { not parts.is_empty() }
  }

  claim every link: Safeguard, each: Size {
    lists(links, link, each)
      == (lists(old links, link, each)
        or (in_work == link.work and in_warning == link.warning and each == part))
  }

  work = in_work else return
  warning = in_warning else return
  links.get_or_insert(Safeguard { work, warning }, []).push(part)
}

fn innermost_of_each(book: Book, kind: Kind) -> List<Size?> {
  claim result.size == book.passages.size
  claim every at, found in result { found == innermost(book.passages, kind, at) }

  var all = List<Size?>()
  for at, passage in book.passages {
    outer = if passage.parent is some(parent) { all[parent] } else { none }
    all.push(if passage.kind == kind { at } else { outer })
  }

  all
}

// For each passage, the procedure that it stands before with only warnings between.
fn procedures_ahead(book: Book) -> List<Size?> {
  claim result.size == book.passages.size
  claim every at, found in result {
    found == procedure_ahead(book.passages, book.passages[at].parent, at)
  }

  var all: List<Size?> = List.filled(book.passages.size, none)
  var by_parent = Map<Size?, Size>()
  for at, passage in reverse book.passages {
    invariant every parent: Size? {
      by_parent.get(parent) == procedure_ahead(book.passages, parent, at)
    }

    if passage.kind == :procedure {
      by_parent[passage.parent] = at
    } else if passage.kind != :warning and not is_filler(passage.content) {
      _ = by_parent.swap_remove(passage.parent)
    }

    all[at] = by_parent.get(passage.parent)
  }

  all
}

// For each passage, the task whose summary or prerequisites it's part of.
fn tasks_introduced(book: Book) -> List<Size?> {
  claim result.size == book.passages.size
  claim every at, found in result { found == task_introduced_by(book.passages, at) }

  var all = List<Size?>()
  for at, passage in book.passages {
    var task: Size? = none
    if passage.parent is some(parent)
        and passage.kind != :procedure
        and not book.is_named(at, "task") {
      is_introduction = book.is_named(at, "tasksummary") or book.is_named(at, "taskprerequisites")
      task = if is_introduction and book.is_named(parent, "task") { parent } else { all[parent] }
    }

    all.push(task)
  }

  all
}

// A task can have several, if they're for different elevators.
fn procedures_by_parent(book: Book) -> Map<Size, List<Size>> {
  claim every parent: Size, at: Size {
    (result.get(parent) is some(group) and group.has(at))
      == is_procedure_of(book.passages, parent, at)
  }

  var groups = Map<Size, List<Size>>()
  for at, passage in book.passages {
    invariant every parent: Size, done: Size {
      (groups.get(parent) is some(group) and group.has(done))
        == (done < at and is_procedure_of(book.passages, parent, done))
    }

    if passage.kind == :procedure and passage.parent is some(parent) {
      groups.get_or_insert(parent, []).push(at)
    }
  }

  groups
}
