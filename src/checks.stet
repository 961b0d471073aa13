// Finds what a cut leaves stranded. Any problem withholds the manual.
import ./book { Book, Remark }
import ./cut { Cut }
import ./references { Reference }

pub type Problem = nothing_kept | dangling(Reference)

pub spec fn references_resolve(cut: Cut) -> Bool {
  every reference in cut.master.references {
    if cut.has(reference.source) { cut.has(reference.target) }
  }
}

pub spec fn is_fit_to_issue(cut: Cut) -> Bool { cut.has(0) and references_resolve(cut) }

pub fn find_problems(cut: Cut) -> List<Problem> {
  claim result.is_empty() == is_fit_to_issue(cut)

  if not cut.kept[0] { return [:nothing_kept] }
  dangling_references(cut)
}

fn dangling_references(cut: Cut) -> List<Problem> {
  claim result.is_empty() == references_resolve(cut)

  cut.master.references
    .filter(reference => cut.kept[reference.source] and not cut.kept[reference.target])
    .map(reference => Problem.dangling(reference))
}

pub fn Problem.explain(self, book: Book) -> Remark {
  match self {
    :nothing_kept => book.remark(0, "doesn't apply to this elevator")
    :dangling(reference) =>
      book.remark(reference.source, "points to {book.locate(reference.target)}, which is cut")
  }
}
