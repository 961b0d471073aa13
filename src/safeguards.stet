// Finds which warnings are linked to which steps.
import ./book { Book, Kind, Passage }
import ./references { Reference, are_the_references, refers }

// A step, and a warning that it mustn't be printed without. Both are positions of passages.
pub data Safeguard { work: Size, warning: Size }

// The passage itself if it's of this kind, or else the closest such element around it.
pub spec fn innermost(passages: [Passage], kind: Kind, at: Int) -> Int? {
  decreases max(at, 0)

  passage = try passages.get(at)
  if passage.kind == kind { return at }
  parent = try passage.parent
  if parent < at { innermost(passages, kind, parent) } else { none }
}

// Whether the first position is in the step, and the second is in the warning.
pub spec fn joins(passages: [Passage], link: Safeguard, in_step: Int, in_warning: Int) -> Bool {
  innermost(passages, :step, in_step) == link.work
    and innermost(passages, :warning, in_warning) == link.warning
}

// Whether this part of the warning links it to the step. It's the whole warning if that's in the
// step, or else the warning's end of a reference from one of them to the other.
pub spec fn is_linked(passages: [Passage], link: Safeguard, part: Int) -> Bool {
  opaque

  is_inside(passages, link, part) or any reference: Reference {
    refers(passages, reference.source, reference.target) and spans(passages, link, part, reference)
  }
}

spec fn is_inside(passages: [Passage], link: Safeguard, part: Int) -> Bool {
  part == link.warning and joins(passages, link, part, part)
}

spec fn spans(passages: [Passage], link: Safeguard, part: Int, reference: Reference) -> Bool {
  (part == reference.target and joins(passages, link, reference.source, part))
    or (part == reference.source and joins(passages, link, reference.target, part))
}

// Each safeguard, with the parts of its warning that link it to its step.
pub type Safeguards = Map<Safeguard, List<Size>>

spec fn lists(safeguards: Safeguards, link: Safeguard, part: Size) -> Bool {
  safeguards.get(link) is some(parts) and parts.has(part)
}

pub spec fn are_the_safeguards(passages: [Passage], safeguards: Safeguards) -> Bool {
  (every _, parts in safeguards { not parts.is_empty() }) and every link: Safeguard, part: Size {
    lists(safeguards, link, part) == is_linked(passages, link, part)
  }
}

pub fn find_safeguards(book: Book, references: [Reference]) -> Safeguards {
  proved require are_the_references(book.passages, references)
  claim are_the_safeguards(book.passages, result)

  steps = innermost_of_each(book, :step)
  warnings = innermost_of_each(book, :warning)
  var links = Map<Safeguard, List<Size>>()
  for at in 0..book.passages.size {
    invariant every link: Safeguard, part: Size {
      lists(links, link, part) == (part < at and is_inside(book.passages, link, part))
    }

    if warnings[at] == at { add_link(edit links, steps[at], at, at) }
  }

  for done, reference in references {
    invariant every _, parts in links { not parts.is_empty() }
    invariant every link: Safeguard, part: Size {
      lists(links, link, part)
        == (is_inside(book.passages, link, part)
          or any earlier in references[..done] { spans(book.passages, link, part, earlier) })
    }

    Reference { source, target } = reference
    add_link(edit links, steps[source], warnings[target], target)
    add_link(edit links, steps[target], warnings[source], source)
  }

  links
}

fn add_link(edit links: Safeguards, in_work: Size?, in_warning: Size?, part: Size) {
  work = in_work else return
  warning = in_warning else return
  links.get_or_insert(Safeguard { work, warning }, []).push(part)
}

fn innermost_of_each(book: Book, kind: Kind) -> List<Size?> {
  claim result.size == book.passages.size
  claim every at, found in result { found == innermost(book.passages, kind, at) }

  var all = List<Size?>()
  for at, passage in book.passages {
    outer = if passage.parent is some(parent) { all[parent] } else { none }
    all.push(if passage.kind == kind { at } else { outer })
  }

  all
}
