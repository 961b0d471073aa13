// Numbers the steps that are kept, in the style of DocBook's stylesheets: 1, 1.a, 1.a.i, 1.a.i.A.
import ./book { Book, Passage, is_element }

// `depth` is 0 for a procedure's own steps.
pub data StepNumber { label: Text, depth: Size }

spec fn is_kept_step(passages: [Passage], kept: [Bool], at: Int) -> Bool {
  kept.get(at) == true and passages.get(at)?.kind == :step
}

// The step that holds this one in a list with this name.
spec fn step_above(passages: [Passage], kept: [Bool], at: Int, list_name: Str) -> Int? {
  claim if result is some(owner) { 0 <= owner < at }

  list = try passages.get(try passages.get(at)?.parent)
  owner = try list.parent
  if owner < at and is_element(list.content, list_name) and is_kept_step(passages, kept, owner) {
    owner
  } else {
    none
  }
}

spec fn depth_of(passages: [Passage], kept: [Bool], at: Int) -> Int {
  claim result >= 0
  decreases max(at, 0)

  if step_above(passages, kept, at, "stepalternatives") is some(owner) {
    return depth_of(passages, kept, owner)
  }

  owner = step_above(passages, kept, at, "substeps") else return 0
  depth_of(passages, kept, owner) + 1
}

// A step's number, such as 2.a.
pub spec fn label_of(passages: [Passage], kept: [Bool], at: Int) -> [u8] {
  decreases max(at, 0)

  if step_above(passages, kept, at, "stepalternatives") is some(owner) {
    return label_of(passages, kept, owner)
  }

  place = steps_before(passages, kept, passages.get(at)?.parent, at) + 1
  owner = step_above(passages, kept, at, "substeps") else return signed_decimal(place)
  label_of(passages, kept, owner) + "." + spelled(place, depth_of(passages, kept, at))
}

spec fn are_numbered(
  passages: [Passage],
  kept: [Bool],
  numbers: Map<Size, StepNumber>,
  end: Int,
) -> Bool {
  every at: Size {
    if numbers.get(at) is some(number) {
      at < end
        and is_kept_step(passages, kept, at)
        and number.label == label_of(passages, kept, at)
        and number.depth == depth_of(passages, kept, at)
    } else {
      at >= end or not is_kept_step(passages, kept, at)
    }
  }
}

// Returns a number for the position of each step that's kept.
pub fn number_steps(book: Book, kept: [Bool]) -> Map<Size, StepNumber> {
  require kept.size == book.passages.size
  claim every at, number in result { number.label == label_of(book.passages, kept, at) }
  claim every at, passage in book.passages {
    result.has(at) == (kept[at] and passage.kind == :step)
  }

  ordinals = count_steps(book.passages, kept)
  var numbers = Map<Size, StepNumber>()
  for at, passage in book.passages {
    // A step comes after the one above it, whose number is therefore ready.
    invariant are_numbered(book.passages, kept, numbers, at)

    if kept[at] and passage.kind == :step {
      numbers[at] = number_of(book, at, ordinals[at], numbers, proof_only(kept))
    }
  }

  numbers
}

// The number of steps under this parent that are kept, before position `end`.
spec fn steps_before(passages: [Passage], kept: [Bool], parent: Size?, end: Int) -> Int {
  range_list(0, end).count(at => {
    kept.get(at) == true
      and passages.get(at) is some(passage)
      and passage.kind == :step
      and passage.parent == parent
  })
}

// Gives each step that's kept its place among its siblings, in document order.
fn count_steps(passages: [Passage], kept: [Bool]) -> Map<Size, Int> {
  require kept.size == passages.size
  claim every at, passage in passages {
    if kept[at] and passage.kind == :step {
      result.get(at) == steps_before(passages, kept, passage.parent, at) + 1
    } else {
      not result.has(at)
    }
  }

  var ordinals = Map<Size, Int>(), counts = Map<Size?, Int>()
  for at, passage in passages {
    invariant every parent: Size? {
      (counts.get(parent) else 0) == steps_before(passages, kept, parent, at)
    }

    invariant every done, earlier in passages {
      if done < at and kept[done] and earlier.kind == :step {
        ordinals.get(done) == steps_before(passages, kept, earlier.parent, done) + 1
      } else {
        not ordinals.has(done)
      }
    }

    if kept[at] and passage.kind == :step {
      counts.increment(passage.parent)
      ordinals[at] = counts[passage.parent]
    }
  }

  ordinals
}

fn number_of(
  book: Book,
  at: Size,
  ordinal: Int,
  numbers: Map<Size, StepNumber>,
  kept: ProofOnly<List<Bool>>,
) -> StepNumber {
  proved require at < book.passages.size and are_numbered(book.passages, kept, numbers, at)
  proved require ordinal == steps_before(book.passages, kept, book.passages[at].parent, at) + 1
  claim result.label == label_of(book.passages, kept, at)
  claim result.depth == depth_of(book.passages, kept, at)

  if book.passages[at].parent is some(list)
      and book.passages[list].parent is some(owner)
      and numbers.get(owner) is some(outer) {
    // An alternative is printed as a bullet under the step that offers it.
    if book.is_named(list, "stepalternatives") { return outer }

    if book.is_named(list, "substeps") {
      depth = outer.depth + 1
      return StepNumber { label: "{outer.label}.{numeral(ordinal, depth)}", depth }
    }
  }

  StepNumber { label: numeral(ordinal, 0), depth: 0 }
}

spec fn spelled(place: Int, depth: Int) -> [u8] {
  match depth % 5 {
    0 => signed_decimal(place)
    1 => in_letters(place)
    2 => in_roman(place, 0)
    3 => capitals(in_letters(place))
    else => capitals(in_roman(place, 0))
  }
}

spec fn capitals(text: [u8]) -> [u8] { text.map(byte => byte.upper_ascii()) }

spec fn in_letters(place: Int) -> [u8] {
  decreases max(place, 0)

  if place <= 0 { [] } else { in_letters((place - 1) / 26) + [u8('a' + (place - 1) % 26)] }
}

// Uses the digits from this row of the table on.
spec fn in_roman(place: Int, row: Int) -> [u8] {
  decreases (max(roman_digits.size - row, 0), max(place, 0))

  (value, digits) = roman_digits.get(row) else return []
  if 0 < value <= place {
    digits.bytes + in_roman(place - value, row)
  } else {
    in_roman(place, row + 1)
  }
}

fn numeral(ordinal: Int, depth: Size) -> Text {
  claim result == spelled(ordinal, depth)

  match depth % 5 {
    0 => "{ordinal}"
    1 => letters(ordinal)
    2 => roman(ordinal)
    3 => letters(ordinal).upper_ascii()
    else => roman(ordinal).upper_ascii()
  }
}

// After z comes aa.
fn letters(ordinal: Int) -> Text {
  claim result == in_letters(ordinal)

  if ordinal <= 0 { return "" }
  "{letters((ordinal - 1) / 26)}{Char(u8('a' + (ordinal - 1) % 26))}"
}

const roman_digits: List<(Int, Text)> = [
  (1000, "m"),
  (900, "cm"),
  (500, "d"),
  (400, "cd"),
  (100, "c"),
  (90, "xc"),
  (50, "l"),
  (40, "xl"),
  (10, "x"),
  (9, "ix"),
  (5, "v"),
  (4, "iv"),
  (1, "i"),
]

fn roman(ordinal: Int) -> Text {
  claim result == in_roman(ordinal, 0)

  var left = ordinal, text = ""
  for row, (value, digits) in roman_digits {
    while left >= value {
      invariant text.bytes + in_roman(left, row) == in_roman(ordinal, 0)

      text.add(digits)
      left -= value
    }
  }

  text
}
