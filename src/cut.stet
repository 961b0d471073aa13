// Decides which of the master's passages belong in one elevator's manual.
import ./book { Passage }
import ./conditions { Configuration, meets }
import ./master { Master }

// A passage counts as enclosing itself.
pub spec fn encloses(passages: [Passage], outer: Int, inner: Int) -> Bool {
  claim if result { outer <= inner }
  decreases max(inner, 0)

  if outer == inner { return true }
  parent = passages.get(inner)?.parent else return false
  parent < inner and encloses(passages, outer, parent)
}

// Whether the passage's own condition and all the enclosing ones hold.
pub spec fn belongs(passages: [Passage], configuration: Configuration, at: Int) -> Bool {
  opaque

  every outer, passage in passages {
    if encloses(passages, outer, at) and passage.condition is some(condition) {
      meets(configuration, condition)
    }
  }
}

pub spec fn kept_by(passages: [Passage], configuration: Configuration) -> [Bool] {
  range_list(0, passages.size).map(at => belongs(passages, configuration, at))
}

// `kept` has an entry for each of the master's passages.
pub type Cut {
  pub readonly master: read Master,
  pub readonly configuration: Configuration,
  pub readonly kept: List<Bool>,
}
  claim @kept.size == @master.book.passages.size
  claim every at, is_kept in @kept {
    is_kept == belongs(@master.book.passages, @configuration, at)
  }
  claim @kept == kept_by(@master.book.passages, @configuration)

pub fn Cut.new(master: Master, configuration: Configuration) -> Cut {
  claim identical(result.master, master) and result.configuration == configuration

  passages = master.book.passages
  var kept = List<Bool>()
  for at, passage in passages {
    invariant kept.size == at

    is_reached = if passage.parent is some(parent) { kept[parent] } else { true }
    applies = if passage.condition is some(condition) {
      condition.holds(configuration)
    } else {
      true
    }

    kept.push(is_reached and applies)
  }

  Cut { master, configuration, kept }
}

pub spec fn keeps(kept: [Bool], at: Int) -> Bool { kept.get(at) == true }

pub spec fn Cut.has(self, at: Int) -> Bool { keeps(@kept, at) }
