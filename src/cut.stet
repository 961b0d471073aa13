// Decides which of the master's passages belong in one elevator's manual.
import ./book { Book, Passage }
import ./conditions { Configuration, meets }
import ./containers { find_emptied, is_emptied_container }
import ./master { Master }

// A passage counts as enclosing itself.
pub spec fn encloses(passages: [Passage], outer: Int, inner: Int) -> Bool {
  claim if result { outer <= inner }
  decreases max(inner, 0)

  if outer == inner { return true }
  parent = passages.get(inner)?.parent else return false
  parent < inner and encloses(passages, outer, parent)
}

// Whether the passage's own condition and all the enclosing ones hold.
pub spec fn belongs(passages: [Passage], configuration: Configuration, at: Int) -> Bool {
  opaque

  every outer, passage in passages {
    if encloses(passages, outer, at) and passage.condition is some(condition) {
      meets(configuration, condition)
    }
  }
}

pub spec fn applying_to(passages: [Passage], configuration: Configuration) -> [Bool] {
  range_list(0, passages.size).map(at => belongs(passages, configuration, at))
}

pub spec fn is_emptied_for(passages: [Passage], configuration: Configuration, at: Int) -> Bool {
  is_emptied_container(passages, applying_to(passages, configuration), at)
}

// Whether the passage belongs, and isn't an emptied list or section or inside one.
pub spec fn is_in_manual(passages: [Passage], configuration: Configuration, at: Int) -> Bool {
  opaque

  belongs(passages, configuration, at) and every outer in 0..passages.size {
    if encloses(passages, outer, at) { not is_emptied_for(passages, configuration, outer) }
  }
}

pub spec fn kept_by(passages: [Passage], configuration: Configuration) -> [Bool] {
  range_list(0, passages.size).map(at => is_in_manual(passages, configuration, at))
}

// Each list has an entry for each of the master's passages. `applies` goes by the conditions alone,
// and `kept` is what's in the manual.
pub type Cut {
  pub readonly master: read Master,
  pub readonly configuration: Configuration,
  pub readonly applies: List<Bool>,
  pub readonly emptied: List<Bool>,
  pub readonly kept: List<Bool>,
}
  claim @applies.size == @master.book.passages.size
  claim @emptied.size == @applies.size and @kept.size == @applies.size
  claim @applies == applying_to(@master.book.passages, @configuration)
  claim every at, is_emptied in @emptied {
    is_emptied == is_emptied_for(@master.book.passages, @configuration, at)
  }
  claim every at, is_kept in @kept {
    is_kept == is_in_manual(@master.book.passages, @configuration, at)
  }
  claim @kept == kept_by(@master.book.passages, @configuration)

pub fn Cut.new(master: Master, configuration: Configuration) -> Cut {
  claim identical(result.master, master) and result.configuration == configuration

  applies = find_applying(master.book, configuration)
  emptied = find_emptied(master.book, master.contents, applies)
  var kept = List<Bool>()
  for at, passage in master.book.passages {
    invariant kept.size == at

    kept.push(applies[at] and not emptied[at] and is_reached(passage, kept))
  }

  Cut { master, configuration, applies, emptied, kept }
}

pub fn find_applying(book: Book, configuration: Configuration) -> List<Bool> {
  claim result.size == book.passages.size
  claim every at, applies in result { applies == belongs(book.passages, configuration, at) }
  claim result == applying_to(book.passages, configuration)

  var applies = List<Bool>()
  for at, passage in book.passages {
    invariant applies.size == at

    holds = if passage.condition is some(condition) { condition.holds(configuration) } else { true }
    applies.push(is_reached(passage, applies) and holds)
  }

  applies
}

fn is_reached(passage: Passage, kept: [Bool]) -> Bool {
  if passage.parent is some(parent) { kept[parent] } else { true }
}

// The outermost of the emptied lists and sections, in the master's order.
pub fn Cut.left_out(self) -> List<Size> {
  spec passages = @master.book.passages
  claim every at: Size {
    result.has(at)
      == (is_emptied_for(passages, @configuration, at)
        and passages.get(at)?.parent is some(parent)
        and @has(parent))
  }

  // No passage goes missing without a word.
  claim every at in 0..passages.size {
    if belongs(passages, @configuration, at) {
      @has(at) != any outer in result { encloses(passages, outer, at) }
    }
  }

  var outermost = List<Size>()
  for at, passage in @master.book.passages {
    if @emptied[at] and is_reached(passage, @kept) { outermost.push(at) }
  }

  outermost
}

pub spec fn keeps(kept: [Bool], at: Int) -> Bool { kept.get(at) == true }

pub spec fn Cut.has(self, at: Int) -> Bool { keeps(@kept, at) }
