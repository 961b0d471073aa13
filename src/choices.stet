// Finds the groups of alternative passages, of which a manual needs exactly one.
import ./book { Book, Remark, attribute }

// The alternatives are children of `parent`, so no choice has to be made if that's cut.
pub data Choice { name: Text, parent: Size, alternatives: List<Size> }

pub fn find_choices(book: Book, edit flaws: List<Remark>) -> List<Choice> {
  claim flaws.size >= old flaws.size

  named_choices(book, edit flaws) + step_alternatives(book)
}

fn named_choices(book: Book, edit flaws: List<Remark>) -> List<Choice> {
  var groups = Map<(Size, Text), List<Size>>()
  for at, passage in book.passages {
    :element(element) = passage.content else continue
    parent = passage.parent else continue
    roles = attribute(element, "role") else continue
    for role in roles.words() {
      if role.starts_with("choice:") {
        groups.get_or_insert((parent, Text(role)), []).push_unique(at)
      }
    }
  }

  var choices = List<Choice>()
  for (parent, name), alternatives in groups {
    // Its name is misspelled, or its alternatives are elsewhere and wouldn't be counted.
    if alternatives is [only] {
      flaws.push(book.remark(only, "is the only {name} among its siblings"))
    }

    choices.push(Choice { name, parent, alternatives })
  }

  choices
}

// With no conditions on its steps, a `stepalternatives` is a choice for the reader to make.
fn step_alternatives(book: Book) -> List<Choice> {
  var groups = Map<Size, List<Size>>()
  for at, passage in book.passages {
    if passage.kind == :step
        and passage.parent is some(parent)
        and book.is_named(parent, "stepalternatives") {
      groups.get_or_insert(parent, []).push(at)
    }
  }

  groups.filter_map((parent, alternatives) => {
    if alternatives.all(at => book.passages[at].condition is none) { return none }
    Choice { name: "stepalternatives", parent, alternatives }
  })
}
