// Finds the groups of alternative passages, of which a manual needs exactly one.
import ./book { Book, Passage, Remark, has_role, is_element, roles_of }

// The alternatives are children of `parent`, so no choice has to be made if that's cut.
pub data Choice { name: Text, parent: Size, alternatives: List<Size> }

pub spec fn has_choice_role(passage: Passage, name: Str) -> Bool {
  name.starts_with("choice:") and has_role(passage, name)
}

pub spec fn is_named_alternative(passage: Passage) -> Bool {
  opaque

  passage.parent is not none and any name: Text { has_choice_role(passage, name) }
}

spec fn is_offered_step(passages: [Passage], parent: Int, at: Int) -> Bool {
  passages.get(at) is some(passage)
    and passage.kind == :step
    and passage.parent == parent
    and passages.get(parent) is some(list)
    and is_element(list.content, "stepalternatives")
}

spec fn has_role_under(passages: [Passage], parent: Int, name: Str, at: Int) -> Bool {
  passages.get(at) is some(passage) and passage.parent == parent and has_choice_role(passage, name)
}

spec fn offers_tagged_step(passages: [Passage], parent: Int) -> Bool {
  any at, passage in passages {
    is_offered_step(passages, parent, at) and passage.condition is not none
  }
}

// Whether the markup makes this passage one of the alternatives that have this parent and name.
pub spec fn is_alternative(passages: [Passage], parent: Int, name: Str, at: Int) -> Bool {
  if name == "stepalternatives" {
    is_offered_step(passages, parent, at) and offers_tagged_step(passages, parent)
  } else {
    has_role_under(passages, parent, name, at)
  }
}

spec fn is_rising(positions: [Size]) -> Bool {
  every later in 0..positions.size {
    every earlier in 0..later { positions[earlier] < positions[later] }
  }
}

// It lists all its alternatives, once each.
pub spec fn is_whole(passages: [Passage], choice: Choice) -> Bool {
  not choice.alternatives.is_empty() and is_rising(choice.alternatives) and every at: Size {
    choice.alternatives.has(at) == is_alternative(passages, choice.parent, choice.name, at)
  }
}

pub spec fn are_the_choices(passages: [Passage], choices: [Choice]) -> Bool {
  (every choice in choices { is_whole(passages, choice) })
    and every parent: Size, name: Text, at: Size {
      if is_alternative(passages, parent, name, at) {
        any choice in choices { choice.parent == parent and choice.name == name }
      }
    }
}

pub fn find_choices(book: Book, edit flaws: List<Remark>) -> List<Choice> {
  claim flaws.size >= old flaws.size
  claim are_the_choices(book.passages, result)

  named_choices(book, edit flaws) + step_alternatives(book)
}

fn named_choices(book: Book, edit flaws: List<Remark>) -> List<Choice> {
  claim flaws.size >= old flaws.size
  claim every choice in result { is_whole(book.passages, choice) }
  claim every parent: Size, name: Text, at: Size {
    if has_role_under(book.passages, parent, name, at) {
      any choice in result { choice.parent == parent and choice.name == name }
    }
  }

  var choices = List<Choice>()
  for (parent, name), alternatives in group_by_role(book) {
    // Its name is misspelled, or its alternatives are elsewhere and wouldn't be counted.
    if alternatives is [only] {
      flaws.push(book.remark(only, "is the only {name} among its siblings"))
    }

    choices.push(Choice { name, parent, alternatives })
  }

  choices
}

fn group_by_role(book: Book) -> Map<(Size, Text), List<Size>> {
  claim every _, group in result { not group.is_empty() and is_rising(group) }
  claim every parent: Size, name: Text, at: Size {
    (result.get((parent, name)) is some(group) and group.has(at))
      == has_role_under(book.passages, parent, name, at)
  }

  var groups = Map<(Size, Text), List<Size>>()
  for at, passage in book.passages {
    invariant every _, group in groups { not group.is_empty() and is_rising(group) }
    invariant every parent: Size, name: Text, done: Size {
      (groups.get((parent, name)) is some(group) and group.has(done))
        == (done < at and has_role_under(book.passages, parent, name, done))
    }

    parent = passage.parent else continue
    names = choice_roles(passage)
    for nth, role in names {
      invariant every _, group in groups { not group.is_empty() and is_rising(group) }
      invariant every outer: Size, name: Text, done: Size {
        (groups.get((outer, name)) is some(group) and group.has(done))
          == ((done < at and has_role_under(book.passages, outer, name, done))
            or (done == at and outer == parent and names[..nth].has(name)))
      }

      groups.get_or_insert((parent, role), []).push_unique(at)
    }
  }

  groups
}

pub fn is_offered_by_role(passage: Passage) -> Bool {
  claim result == is_named_alternative(passage)

  passage.parent is not none and not choice_roles(passage).is_empty()
}

pub fn choice_roles(passage: Passage) -> List<Text> {
  claim every name: Text { result.has(name) == has_choice_role(passage, name) }

  roles_of(passage).filter(role => role.starts_with("choice:"))
}

// With no conditions on its steps, a `stepalternatives` is a choice for the reader to make.
fn step_alternatives(book: Book) -> List<Choice> {
  claim every choice in result { is_whole(book.passages, choice) }
  claim every parent: Size {
    if offers_tagged_step(book.passages, parent) {
      any choice in result {
        choice.parent == parent and choice.name == "stepalternatives"
      }
    }
  }

  var choices = List<Choice>()
  for parent, alternatives in group_offered_steps(book) {
    if alternatives.any(at => book.passages[at].condition is not none) {
      choices.push(Choice { name: "stepalternatives", parent, alternatives })
    }
  }

  choices
}

fn group_offered_steps(book: Book) -> Map<Size, List<Size>> {
  claim every _, group in result { is_rising(group) }
  claim every parent: Size, at: Size {
    (result.get(parent) is some(group) and group.has(at))
      == is_offered_step(book.passages, parent, at)
  }

  var groups = Map<Size, List<Size>>()
  for at, passage in book.passages {
    invariant every parent: Size, done: Size {
      (groups.get(parent) is some(group) and group.has(done))
        == (done < at and is_offered_step(book.passages, parent, done))
    }

    if passage.kind == :step
        and passage.parent is some(parent)
        and book.is_named(parent, "stepalternatives") {
      groups.get_or_insert(parent, []).push(at)
    }
  }

  groups
}
