// Finds what a cut leaves stranded. Any problem withholds the manual.
import ./book { Book, Remark }
import ./cut { Cut }
import ./references { Reference }
import ./safeguards { Safeguard, is_linked }

pub type Problem = nothing_kept | dangling(Reference) | lost_warning(Safeguard)

pub spec fn references_resolve(cut: Cut) -> Bool {
  every reference in cut.master.references {
    if cut.has(reference.source) { cut.has(reference.target) }
  }
}

pub spec fn steps_keep_warnings(cut: Cut) -> Bool {
  every link: Safeguard {
    if is_linked(cut.master.book.passages, cut.master.references, link) and cut.has(link.step) {
      cut.has(link.warning)
    }
  }
}

pub spec fn is_fit_to_issue(cut: Cut) -> Bool {
  cut.has(0) and references_resolve(cut) and steps_keep_warnings(cut)
}

pub fn find_problems(cut: Cut) -> List<Problem> {
  claim result.is_empty() == is_fit_to_issue(cut)

  if not cut.kept[0] { return [:nothing_kept] }
  lost_warnings(cut) + dangling_references(cut)
}

fn lost_warnings(cut: Cut) -> List<Problem> {
  claim result.is_empty() == steps_keep_warnings(cut)

  var problems = List<Problem>()
  for link in cut.master.safeguards {
    if cut.kept[link.step] and not cut.kept[link.warning] { problems.push(:lost_warning(link)) }
  }

  problems
}

fn dangling_references(cut: Cut) -> List<Problem> {
  claim result.is_empty() == references_resolve(cut)

  cut.master.references
    .filter(reference => cut.kept[reference.source] and not cut.kept[reference.target])
    .map(reference => Problem.dangling(reference))
}

pub fn Problem.explain(self, book: Book) -> Remark {
  match self {
    :nothing_kept => book.remark(0, "doesn't apply to this elevator")
    :dangling(reference) =>
      book.remark(reference.source, "points to {book.locate(reference.target)}, which is cut")
    :lost_warning(link) => book.remark(link.step, "is kept, but {book.locate(link.warning)} is cut")
  }
}
