// Finds which warnings are linked to which steps and procedures. There are three kinds of link:
// 1. to a step that the warning is in, or that a reference joins it to;
// 2. to a procedure that it accompanies, unless it's linked to one of that procedure's steps;
// 3. to a procedure that it refers to.
// The first two are *primary*. The third is a fallback for a warning that has no primary link.
import ./book { Book, Passage, has_role, roles_of }
import ./citations { Citation, are_the_citations, cites_first }
import ./references { Reference, are_the_references, refers }
import ./surroundings { Surroundings, accompanies, innermost, innermost_of_each }

// A step or a procedure, and a warning that it mustn't be printed without. Both are positions.
pub data Safeguard { work: Size, warning: Size }

spec fn points(passages: [Passage], reference: Reference) -> Bool {
  opaque

  refers(passages, reference.source, reference.target)
    or cites_first(passages, reference.source, reference.target)
}

spec fn lists_all(passages: [Passage], references: [Reference]) -> Bool {
  every reference: Reference { references.has(reference) == points(passages, reference) }
}

// Whether the first position is in the step, and the second is in the warning.
pub spec fn joins(passages: [Passage], link: Safeguard, in_step: Int, in_warning: Int) -> Bool {
  innermost(passages, :step, in_step) == link.work
    and innermost(passages, :warning, in_warning) == link.warning
}

// Whether this part of the warning links it to the step. It's the whole warning if that's in the
// step, or else the warning's end of a reference from one of them to the other.
spec fn guards_step(passages: [Passage], link: Safeguard, part: Int) -> Bool {
  opaque

  is_inside(passages, link, part) or any reference: Reference {
    points(passages, reference) and is_joined_by(passages, link, part, reference)
  }
}

spec fn is_inside(passages: [Passage], link: Safeguard, part: Int) -> Bool {
  part == link.warning and joins(passages, link, part, part)
}

// Whether the reference has one end in the step, and the other at this part of the warning.
spec fn is_joined_by(
  passages: [Passage],
  link: Safeguard,
  part: Int,
  reference: Reference,
) -> Bool {
  (part == reference.target and joins(passages, link, reference.source, part))
    or (part == reference.source and joins(passages, link, reference.target, part))
}

spec fn guards_step_of(passages: [Passage], procedure: Int, warning: Size) -> Bool {
  opaque

  any link: Safeguard, part: Size {
    link.warning == warning
      and guards_step(passages, link, part)
      and innermost(passages, :procedure, link.work) == procedure
  }
}

// The role says that only some of the elevators that have the procedure have the hazard.
spec fn may_guard_procedure(passages: [Passage], warning: Int) -> Bool {
  passages.get(warning) is some(passage)
    and passage.kind == :warning
    and not has_role(passage, "unlinked")
}

// Whether the warning accompanies the procedure, and isn't about particular steps of it.
spec fn guards_procedure(passages: [Passage], link: Safeguard) -> Bool {
  opaque

  may_guard_procedure(passages, link.warning)
    and accompanies(passages, link.warning, link.work)
    and not guards_step_of(passages, link.work, link.warning)
}

// Whether this part of the warning gives it a link of the first or second kind.
spec fn is_primary_link(passages: [Passage], link: Safeguard, part: Int) -> Bool {
  guards_step(passages, link, part) or (part == link.warning and guards_procedure(passages, link))
}

spec fn has_primary_link(passages: [Passage], warning: Size) -> Bool {
  opaque

  any link: Safeguard, part: Size {
    link.warning == warning and is_primary_link(passages, link, part)
  }
}

// Whether a warning that has no primary link refers to the procedure, from this part of it.
spec fn names_procedure(
  passages: [Passage],
  link: Safeguard,
  part: Int,
  reference: Reference,
) -> Bool {
  part == reference.source
    and innermost(passages, :warning, part) == link.warning
    and innermost(passages, :procedure, reference.target) == link.work
    and may_guard_procedure(passages, link.warning)
    and not has_primary_link(passages, link.warning)
}

// Whether this part of the warning links it to the step or the procedure.
pub spec fn is_linked(passages: [Passage], link: Safeguard, part: Int) -> Bool {
  opaque

  is_primary_link(passages, link, part) or any reference: Reference {
    points(passages, reference) and names_procedure(passages, link, part, reference)
  }
}

// Each safeguard, with the parts of its warning that link it to its work.
pub type Safeguards = Map<Safeguard, List<Size>>

spec fn lists(safeguards: Safeguards, link: Safeguard, part: Size) -> Bool {
  safeguards.get(link) is some(parts) and parts.has(part)
}

pub spec fn are_the_safeguards(passages: [Passage], safeguards: Safeguards) -> Bool {
  (every _, parts in safeguards { not parts.is_empty() }) and every link: Safeguard, part: Size {
    lists(safeguards, link, part) == is_linked(passages, link, part)
  }
}

pub fn find_safeguards(book: Book, by_id: [Reference], citations: [Citation]) -> Safeguards {
  proved require are_the_references(book.passages, by_id)
  proved require are_the_citations(book.passages, citations)
  claim are_the_safeguards(book.passages, result)

  references = by_id + citations.map(citation => citation.reference)
  var links = link_to_steps(book, references)
  link_to_accompanied_procedures(edit links, book)
  link_to_named_procedures(edit links, book, references)
  links
}

fn link_to_steps(book: Book, references: [Reference]) -> Safeguards {
  proved require lists_all(book.passages, references)
  claim every _, parts in result { not parts.is_empty() }
  claim every link: Safeguard, part: Size {
    lists(result, link, part) == guards_step(book.passages, link, part)
  }

  steps = innermost_of_each(book, :step)
  warnings = innermost_of_each(book, :warning)
  var links = Map<Safeguard, List<Size>>()
  for at in 0..book.passages.size {
    invariant every link: Safeguard, part: Size {
      lists(links, link, part) == (part < at and is_inside(book.passages, link, part))
    }

    if warnings[at] == at { add_link(edit links, steps[at], at, at) }
  }

  for done, reference in references {
    invariant every link: Safeguard, part: Size {
      lists(links, link, part)
        == (is_inside(book.passages, link, part)
          or any earlier in references[..done] { is_joined_by(book.passages, link, part, earlier) })
    }

    Reference { source, target } = reference
    add_link(edit links, steps[source], warnings[target], target)
    add_link(edit links, steps[target], warnings[source], source)
  }

  links
}

fn link_to_accompanied_procedures(edit links: Safeguards, book: Book) {
  proved require every _, parts in links { not parts.is_empty() }
  proved require every link: Safeguard, part: Size {
    lists(links, link, part) == guards_step(book.passages, link, part)
  }

  claim every _, parts in links { not parts.is_empty() }
  claim every link: Safeguard, part: Size {
    lists(links, link, part) == is_primary_link(book.passages, link, part)
  }

  surroundings = Surroundings.new(book)
  about_steps = procedures_with_guarded_steps(surroundings, links)
  candidates = accompanied_procedures(surroundings)
  for done, candidate in candidates {
    invariant every link: Safeguard, part: Size {
      lists(links, link, part)
        == (guards_step(book.passages, link, part)
          or (part == link.warning and candidates[..done].has(link) and not about_steps.has(link)))
    }

    if not about_steps.has(candidate) {
      add_link(edit links, candidate.work, candidate.warning, candidate.warning)
    }
  }
}

// Pairs each warning with the procedures whose steps it's linked to.
fn procedures_with_guarded_steps(
  surroundings: Surroundings,
  step_links: Safeguards,
) -> Set<Safeguard> {
  spec passages = surroundings.book.passages
  proved require every _, parts in step_links { not parts.is_empty() }
  proved require every link: Safeguard, part: Size {
    lists(step_links, link, part) == guards_step(passages, link, part)
  }

  claim every pair: Safeguard {
    result.has(pair) == guards_step_of(passages, pair.work, pair.warning)
  }

  prove every link, parts in step_links { guards_step(passages, link, parts[0]) }
  Set.of(step_links.keys().filter_map(link => {
    Safeguard { work: try surroundings.around[link.work], warning: link.warning }
  }))
}

// Pairs each warning with the procedures that it accompanies, unless it's marked as unlinked.
fn accompanied_procedures(surroundings: Surroundings) -> List<Safeguard> {
  spec passages = surroundings.book.passages
  claim every pair: Safeguard {
    result.has(pair)
      == (may_guard_procedure(passages, pair.warning)
        and accompanies(passages, pair.warning, pair.work))
  }

  var pairs = List<Safeguard>()
  for warning, passage in surroundings.book.passages {
    invariant every pair: Safeguard {
      pairs.has(pair)
        == (pair.warning < warning
          and may_guard_procedure(passages, pair.warning)
          and accompanies(passages, pair.warning, pair.work))
    }

    if passage.kind != :warning or is_unlinked(passage) { continue }

    procedures = surroundings.procedures_accompanied_by(warning)
    pairs.extend(procedures.map(work => Safeguard { work, warning }))
  }

  pairs
}

fn link_to_named_procedures(edit links: Safeguards, book: Book, references: [Reference]) {
  proved require lists_all(book.passages, references)
  proved require every _, parts in links { not parts.is_empty() }
  proved require every link: Safeguard, part: Size {
    lists(links, link, part) == is_primary_link(book.passages, link, part)
  }

  claim are_the_safeguards(book.passages, links)

  procedures = innermost_of_each(book, :procedure)
  warnings = innermost_of_each(book, :warning)
  with_primary_link = Set.of(links.keys().map(link => link.warning))
  prove every link, parts in links { is_primary_link(book.passages, link, parts[0]) }
  prove every warning: Size {
    with_primary_link.has(warning) == has_primary_link(book.passages, warning)
  }

  for done, reference in references {
    invariant every _, parts in links { not parts.is_empty() }
    invariant every link: Safeguard, part: Size {
      lists(links, link, part)
        == (is_primary_link(book.passages, link, part) or any earlier in references[..done] {
          names_procedure(book.passages, link, part, earlier)
        })
    }

    warning = warnings[reference.source] else continue
    if not with_primary_link.has(warning) and not is_unlinked(book.passages[warning]) {
      add_link(edit links, procedures[reference.target], warning, reference.source)
    }
  }
}

fn is_unlinked(warning: Passage) -> Bool { roles_of(warning).has("unlinked") }

fn add_link(edit links: Safeguards, in_work: Size?, in_warning: Size?, part: Size) {
  claim if every _, parts in old links { not parts.is_empty() } {
    every _, parts in links { not parts.is_empty() }
  }

  claim every link: Safeguard, each: Size {
    lists(links, link, each)
      == (lists(old links, link, each)
        or (in_work == link.work and in_warning == link.warning and each == part))
  }

  work = in_work else return
  warning = in_warning else return
  links.get_or_insert(Safeguard { work, warning }, []).push(part)
}
