// Works out which passages have anything to say. A warning whose every paragraph is cut is as lost
// as one that's cut whole, though its element and its title are still there.
import ./book { Book, Kind, Passage }

// A picture or a reference can tell a reader what to do, but can't stand in for a warning's words.
pub type Medium = words | words_or_signs

table counts_toward(child: Kind, parent: Kind, medium: Medium) -> Bool {
  :step              | _                       | _      => true
  _                  | :procedure or :substeps | _      => false
  :warning or :aside | _                       | _      => false
  :sign or :drawing  | _                       | :words => false
  _                  | _                       | _      => true
}

// Whether anything inside the passage says something in the master.
spec fn holds_statement(passages: [Passage], at: Int) -> Bool {
  decreases max(passages.size - at, 0)

  passage = passages.get(at) else return false
  any child in at + 1..passages.size {
    passages[child].parent == at
      and counts_toward(passages[child].kind, passage.kind, :words_or_signs)
      and (passages[child].kind is :words | :sign | :drawing or holds_statement(passages, child))
  }
}

// A statement says something by itself, whatever is cut from inside it. A drawing that holds no
// other, such as a line or a circle, is one. A drawing that holds some shows only those.
spec fn is_statement(passages: [Passage], at: Int) -> Bool {
  passage = passages.get(at) else return false
  passage.kind is :words | :sign or (passage.kind == :drawing and not holds_statement(passages, at))
}

pub spec fn are_the_statements(passages: [Passage], statements: [Bool]) -> Bool {
  statements.size == passages.size
    and every at, is_one in statements { is_one == is_statement(passages, at) }
}

pub spec fn says_something(passages: [Passage], kept: [Bool], medium: Medium, at: Int) -> Bool {
  decreases max(passages.size - at, 0)

  passage = passages.get(at) else return false
  kept.get(at) == true
    and (is_statement(passages, at) or any child in at + 1..passages.size {
      passages[child].parent == at
        and counts_toward(passages[child].kind, passage.kind, medium)
        and says_something(passages, kept, medium, child)
    })
}

pub spec fn says_uncut(passages: [Passage], medium: Medium, at: Int) -> Bool {
  says_something(passages, List.filled(passages.size, true), medium, at)
}

// Says of each passage whether it's a statement.
pub fn find_statements(book: Book) -> List<Bool> {
  claim are_the_statements(book.passages, result)

  passages = book.passages
  var statements = List.filled(passages.size, false), holds_one = List.filled(passages.size, false)
  for at in reverse 0..passages.size {
    invariant every left in 0..at {
      holds_one[left] == any child in at..passages.size {
        passages[child].parent == left
          and counts_toward(passages[child].kind, passages[left].kind, :words_or_signs)
          and (passages[child].kind is :words | :sign | :drawing
            or holds_statement(passages, child))
      }
    }

    kind = passages[at].kind
    statements[at] = kind is :words | :sign or (kind == :drawing and not holds_one[at])
    parent = passages[at].parent else continue
    if (statements[at] or holds_one[at])
        and counts_toward(kind, passages[parent].kind, :words_or_signs) {
      holds_one[parent] = true
    }
  }

  statements
}

pub fn find_substance(book: Book, statements: [Bool], kept: [Bool], medium: Medium) -> List<Bool> {
  proved require are_the_statements(book.passages, statements)
  require kept.size == book.passages.size
  claim result.size == kept.size
  claim every at, has_any in result { has_any == says_something(book.passages, kept, medium, at) }

  // Going backward, a passage's children are done before it is.
  passages = book.passages
  var found = List.filled(passages.size, false)
  for at in reverse 0..passages.size {
    invariant every left in 0..at {
      found[left] == any child in at..passages.size {
        passages[child].parent == left
          and counts_toward(passages[child].kind, passages[left].kind, medium)
          and says_something(passages, kept, medium, child)
      }
    }

    found[at] = kept[at] and (found[at] or statements[at])
    if found[at]
        and passages[at].parent is some(parent)
        and counts_toward(passages[at].kind, passages[parent].kind, medium) {
      found[parent] = true
    }
  }

  found
}
