// Finds which warnings are linked to which steps.
import ./book { Book, Kind, Passage }
import ./references { Reference, are_the_references, refers }

// A step, and a warning that it mustn't be printed without. Both are positions of passages.
pub data Safeguard { step: Size, warning: Size }

// The passage itself if it's of this kind, or else the closest such element around it.
pub spec fn innermost(passages: [Passage], kind: Kind, at: Int) -> Int? {
  decreases max(at, 0)

  passage = try passages.get(at)
  if passage.kind == kind { return at }
  parent = try passage.parent
  if parent < at { innermost(passages, kind, parent) } else { none }
}

// Whether the first position is in the step, and the second is in the warning.
pub spec fn joins(passages: [Passage], link: Safeguard, in_step: Int, in_warning: Int) -> Bool {
  innermost(passages, :step, in_step) == link.step
    and innermost(passages, :warning, in_warning) == link.warning
}

// The warning is in the step, or something in one of them refers to something in the other.
pub spec fn is_linked(passages: [Passage], link: Safeguard) -> Bool {
  opaque

  joins(passages, link, link.warning, link.warning) or any reference: Reference {
    refers(passages, reference.source, reference.target) and spans(passages, link, reference)
  }
}

spec fn spans(passages: [Passage], link: Safeguard, reference: Reference) -> Bool {
  joins(passages, link, reference.source, reference.target)
    or joins(passages, link, reference.target, reference.source)
}

pub fn find_safeguards(book: Book, references: [Reference]) -> Set<Safeguard> {
  proved require are_the_references(book.passages, references)
  claim every link: Safeguard { result.has(link) == is_linked(book.passages, link) }

  steps = innermost_of_each(book, :step)
  warnings = innermost_of_each(book, :warning)
  var links = Set<Safeguard>()
  for at in 0..book.passages.size {
    invariant every link: Safeguard {
      links.has(link)
        == (link.warning < at and joins(book.passages, link, link.warning, link.warning))
    }

    if warnings[at] == at { add_link(edit links, steps[at], at) }
  }

  for done, reference in references {
    invariant every link: Safeguard {
      links.has(link)
        == (joins(book.passages, link, link.warning, link.warning)
          or any earlier in references[..done] { spans(book.passages, link, earlier) })
    }

    add_link(edit links, steps[reference.source], warnings[reference.target])
    add_link(edit links, steps[reference.target], warnings[reference.source])
  }

  links
}

fn add_link(edit links: Set<Safeguard>, in_step: Size?, in_warning: Size?) {
  step = in_step else return
  warning = in_warning else return
  links.add(Safeguard { step, warning })
}

fn innermost_of_each(book: Book, kind: Kind) -> List<Size?> {
  claim result.size == book.passages.size
  claim every at, found in result { found == innermost(book.passages, kind, at) }

  var all = List<Size?>()
  for at, passage in book.passages {
    outer = if passage.parent is some(parent) { all[parent] } else { none }
    all.push(if passage.kind == kind { at } else { outer })
  }

  all
}
