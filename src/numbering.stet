// Numbers the steps that are kept, in the style of DocBook's stylesheets: 1, 1.a, 1.a.i, 1.a.i.A.
import ./book { Book, Passage }

// `depth` is 0 for a procedure's own steps.
pub data StepNumber { label: Text, depth: Size }

// Returns a number for the position of each step that's kept.
pub fn number_steps(book: Book, kept: [Bool]) -> Map<Size, StepNumber> {
  var numbers = Map<Size, StepNumber>()
  for at, ordinal in count_steps(book.passages, kept) {
    numbers[at] = number_of(book, book.passages[at], ordinal, numbers)
  }

  numbers
}

// The number of steps under this parent that are kept, before position `end`.
spec fn steps_before(passages: [Passage], kept: [Bool], parent: Size?, end: Int) -> Int {
  range_list(0, end).count(at => {
    kept.get(at) == true
      and passages.get(at) is some(passage)
      and passage.kind == :step
      and passage.parent == parent
  })
}

// Gives each step that's kept its place among its siblings, in document order.
fn count_steps(passages: [Passage], kept: [Bool]) -> Map<Size, Int> {
  require kept.size == passages.size
  claim every at, passage in passages {
    if kept[at] and passage.kind == :step {
      result.get(at) == steps_before(passages, kept, passage.parent, at) + 1
    } else {
      not result.has(at)
    }
  }

  var ordinals = Map<Size, Int>(), counts = Map<Size?, Int>()
  for at, passage in passages {
    invariant every parent: Size? {
      (counts.get(parent) else 0) == steps_before(passages, kept, parent, at)
    }

    invariant every done, earlier in passages {
      if done < at and kept[done] and earlier.kind == :step {
        ordinals.get(done) == steps_before(passages, kept, earlier.parent, done) + 1
      } else {
        not ordinals.has(done)
      }
    }

    if kept[at] and passage.kind == :step {
      counts.increment(passage.parent)
      ordinals[at] = counts[passage.parent]
    }
  }

  ordinals
}

fn number_of(
  book: Book,
  step: Passage,
  ordinal: Int,
  numbers: Map<Size, StepNumber>,
) -> StepNumber {
  if step.parent is some(list)
      and book.passages[list].parent is some(owner)
      and numbers.get(owner) is some(outer) {
    // An alternative is printed as a bullet under the step that offers it.
    if book.is_named(list, "stepalternatives") { return outer }

    if book.is_named(list, "substeps") {
      depth = outer.depth + 1
      return StepNumber { label: "{outer.label}.{numeral(ordinal, depth)}", depth }
    }
  }

  StepNumber { label: numeral(ordinal, 0), depth: 0 }
}

fn numeral(ordinal: Int, depth: Size) -> Text {
  match depth % 5 {
    0 => "{ordinal}"
    1 => letters(ordinal)
    2 => roman(ordinal)
    3 => letters(ordinal).upper_ascii()
    else => roman(ordinal).upper_ascii()
  }
}

// After z comes aa.
fn letters(ordinal: Int) -> Text {
  if ordinal <= 0 { return "" }
  "{letters((ordinal - 1) / 26)}{Char(u8('a' + (ordinal - 1) % 26))}"
}

const roman_digits: List<(Int, Text)> = [
  (1000, "m"),
  (900, "cm"),
  (500, "d"),
  (400, "cd"),
  (100, "c"),
  (90, "xc"),
  (50, "l"),
  (40, "xl"),
  (10, "x"),
  (9, "ix"),
  (5, "v"),
  (4, "iv"),
  (1, "i"),
]

fn roman(ordinal: Int) -> Text {
  var left = ordinal, text = ""
  for (value, digits) in roman_digits {
    text.add(digits.repeat(left / value))
    left %= value
  }

  text
}
