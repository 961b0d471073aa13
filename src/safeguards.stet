// Finds which warnings are linked to which steps and procedures.
import ./book { Book, Kind, Passage, has_role }
import ./references { Reference, are_the_references, refers }

// A step or a procedure, and a warning that it mustn't be printed without. Both are positions.
pub data Safeguard { work: Size, warning: Size }

// The passage itself if it's of this kind, or else the closest such element around it.
pub spec fn innermost(passages: [Passage], kind: Kind, at: Int) -> Int? {
  decreases max(at, 0)

  passage = try passages.get(at)
  if passage.kind == kind { return at }
  parent = try passage.parent
  if parent < at { innermost(passages, kind, parent) } else { none }
}

// Whether the first position is in the step, and the second is in the warning.
pub spec fn joins(passages: [Passage], link: Safeguard, in_step: Int, in_warning: Int) -> Bool {
  innermost(passages, :step, in_step) == link.work
    and innermost(passages, :warning, in_warning) == link.warning
}

// Whether this part of the warning links it to the step. It's the whole warning if that's in the
// step, or else the warning's end of a reference from one of them to the other.
spec fn guards_step(passages: [Passage], link: Safeguard, part: Int) -> Bool {
  opaque

  is_inside(passages, link, part) or any reference: Reference {
    refers(passages, reference.source, reference.target) and spans(passages, link, part, reference)
  }
}

spec fn is_inside(passages: [Passage], link: Safeguard, part: Int) -> Bool {
  part == link.warning and joins(passages, link, part, part)
}

spec fn spans(passages: [Passage], link: Safeguard, part: Int, reference: Reference) -> Bool {
  (part == reference.target and joins(passages, link, reference.source, part))
    or (part == reference.source and joins(passages, link, reference.target, part))
}

spec fn is_warning_or_blank(passage: Passage) -> Bool {
  match passage.content {
    :element(_) => passage.kind == :warning
    :text(text) => text.is_blank()
    :instruction(_) => true
  }
}

// The procedure that's the parent's next child from `at` on, if only warnings come first.
spec fn procedure_ahead(passages: [Passage], parent: Size?, at: Int) -> Int? {
  decreases max(passages.size - at, 0)

  passage = try passages.get(at)
  if passage.parent != parent or is_warning_or_blank(passage) {
    return procedure_ahead(passages, parent, at + 1)
  }

  if passage.kind == :procedure { at } else { none }
}

spec fn guards_step_of(passages: [Passage], procedure: Int, warning: Size) -> Bool {
  opaque

  any link: Safeguard, part: Size {
    link.warning == warning
      and guards_step(passages, link, part)
      and innermost(passages, :procedure, link.work) == procedure
  }
}

// The role says that only some of the elevators that have the procedure have the hazard.
spec fn may_guard_procedure(passages: [Passage], warning: Int) -> Bool {
  passages.get(warning) is some(passage)
    and passage.kind == :warning
    and not has_role(passage, "unlinked")
}

// Whether the warning is in the procedure or straight before it, and isn't about particular steps.
spec fn heads(passages: [Passage], link: Safeguard) -> Bool {
  opaque

  may_guard_procedure(passages, link.warning)
    and (innermost(passages, :procedure, link.warning) == link.work
      or procedure_ahead(passages, passages.get(link.warning)?.parent, link.warning) == link.work)
    and not guards_step_of(passages, link.work, link.warning)
}

spec fn is_placed(passages: [Passage], link: Safeguard, part: Int) -> Bool {
  guards_step(passages, link, part) or (part == link.warning and heads(passages, link))
}

spec fn has_place(passages: [Passage], warning: Size) -> Bool {
  opaque

  any link: Safeguard, part: Size { link.warning == warning and is_placed(passages, link, part) }
}

// Whether a warning that has no other link refers to the procedure, from this part of it.
spec fn names_procedure(
  passages: [Passage],
  link: Safeguard,
  part: Int,
  reference: Reference,
) -> Bool {
  part == reference.source
    and innermost(passages, :warning, part) == link.warning
    and innermost(passages, :procedure, reference.target) == link.work
    and may_guard_procedure(passages, link.warning)
    and not has_place(passages, link.warning)
}

// Whether this part of the warning links it to the step or the procedure.
pub spec fn is_linked(passages: [Passage], link: Safeguard, part: Int) -> Bool {
  opaque

  is_placed(passages, link, part) or any reference: Reference {
    refers(passages, reference.source, reference.target)
      and names_procedure(passages, link, part, reference)
  }
}

// Each safeguard, with the parts of its warning that link it to its work.
pub type Safeguards = Map<Safeguard, List<Size>>

spec fn lists(safeguards: Safeguards, link: Safeguard, part: Size) -> Bool {
  safeguards.get(link) is some(parts) and parts.has(part)
}

pub spec fn are_the_safeguards(passages: [Passage], safeguards: Safeguards) -> Bool {
  (every _, parts in safeguards { not parts.is_empty() }) and every link: Safeguard, part: Size {
    lists(safeguards, link, part) == is_linked(passages, link, part)
  }
}

pub fn find_safeguards(book: Book, references: [Reference]) -> Safeguards {
  proved require are_the_references(book.passages, references)
  claim are_the_safeguards(book.passages, result)

  steps = innermost_of_each(book, :step)
  warnings = innermost_of_each(book, :warning)
  var links = Map<Safeguard, List<Size>>()
  for at in 0..book.passages.size {
    invariant every link: Safeguard, part: Size {
      lists(links, link, part) == (part < at and is_inside(book.passages, link, part))
    }

    if warnings[at] == at { add_link(edit links, steps[at], at, at) }
  }

  for done, reference in references {
    invariant every _, parts in links { not parts.is_empty() }
    invariant every link: Safeguard, part: Size {
      lists(links, link, part)
        == (is_inside(book.passages, link, part)
          or any earlier in references[..done] { spans(book.passages, link, part, earlier) })
    }

    Reference { source, target } = reference
    add_link(edit links, steps[source], warnings[target], target)
    add_link(edit links, steps[target], warnings[source], source)
  }

  links
}

fn add_link(edit links: Safeguards, in_work: Size?, in_warning: Size?, part: Size) {
  work = in_work else return
  warning = in_warning else return
  links.get_or_insert(Safeguard { work, warning }, []).push(part)
}

fn innermost_of_each(book: Book, kind: Kind) -> List<Size?> {
  claim result.size == book.passages.size
  claim every at, found in result { found == innermost(book.passages, kind, at) }

  var all = List<Size?>()
  for at, passage in book.passages {
    outer = if passage.parent is some(parent) { all[parent] } else { none }
    all.push(if passage.kind == kind { at } else { outer })
  }

  all
}
