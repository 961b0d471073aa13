// Decides which of the master's passages belong in one elevator's manual.
import ./book { Book, Passage }
import ./conditions { Configuration, meets }
import ./containers { find_emptied, is_content, is_content_of, is_emptied_container }
import ./master { Master }

// A passage counts as enclosing itself.
pub spec fn encloses(passages: [Passage], outer: Int, inner: Int) -> Bool {
  claim if result { outer <= inner }
  decreases max(inner, 0)

  if outer == inner { return true }
  parent = passages.get(inner)?.parent else return false
  parent < inner and encloses(passages, outer, parent)
}

// Whether the passage's own condition and all the enclosing ones hold.
pub spec fn belongs(passages: [Passage], configuration: Configuration, at: Int) -> Bool {
  opaque

  every outer, passage in passages {
    if encloses(passages, outer, at) and passage.condition is some(condition) {
      meets(configuration, condition)
    }
  }
}

pub spec fn applying_to(passages: [Passage], configuration: Configuration) -> [Bool] {
  range_list(0, passages.size).map(at => belongs(passages, configuration, at))
}

pub spec fn is_emptied_for(passages: [Passage], configuration: Configuration, at: Int) -> Bool {
  is_emptied_container(passages, applying_to(passages, configuration), at)
}

// Whether the passage belongs, and isn't an emptied list or section or inside one.
pub spec fn is_in_manual(passages: [Passage], configuration: Configuration, at: Int) -> Bool {
  opaque

  belongs(passages, configuration, at) and every outer in 0..passages.size {
    if encloses(passages, outer, at) { not is_emptied_for(passages, configuration, outer) }
  }
}

pub spec fn kept_by(passages: [Passage], configuration: Configuration) -> [Bool] {
  range_list(0, passages.size).map(at => is_in_manual(passages, configuration, at))
}

// Each list has an entry for each of the master's passages. `applies` goes by the conditions alone,
// and `kept` is what's in the manual.
pub type Cut {
  pub readonly master: read Master,
  pub readonly configuration: Configuration,
  pub readonly applies: List<Bool>,
  pub readonly emptied: List<Bool>,
  pub readonly kept: List<Bool>,
}
  claim @applies.size == @master.book.passages.size
  claim @emptied.size == @applies.size and @kept.size == @applies.size
  claim @applies == applying_to(@master.book.passages, @configuration)
  claim every at, is_emptied in @emptied {
    is_emptied == is_emptied_for(@master.book.passages, @configuration, at)
  }
  claim every at, is_kept in @kept {
    is_kept == is_in_manual(@master.book.passages, @configuration, at)
  }
  claim @kept == kept_by(@master.book.passages, @configuration)

pub fn Cut.new(master: Master, configuration: Configuration) -> Cut {
  claim identical(result.master, master) and result.configuration == configuration

  applies = find_applying(master.book, configuration)
  emptied = find_emptied(master.book, master.contents, applies)
  var kept = List<Bool>()
  for at, passage in master.book.passages {
    invariant kept.size == at

    kept.push(applies[at] and not emptied[at] and is_reached(passage, kept))
  }

  Cut { master, configuration, applies, emptied, kept }
}

pub fn find_applying(book: Book, configuration: Configuration) -> List<Bool> {
  claim result.size == book.passages.size
  claim every at, applies in result { applies == belongs(book.passages, configuration, at) }
  claim result == applying_to(book.passages, configuration)

  var applies = List<Bool>()
  for passage in book.passages {
    holds = if passage.condition is some(condition) { condition.holds(configuration) } else { true }
    applies.push(is_reached(passage, applies) and holds)
  }

  applies
}

fn is_reached(passage: Passage, kept: [Bool]) -> Bool {
  if passage.parent is some(parent) { kept[parent] } else { true }
}

// The outermost of the emptied lists and sections, in the master's order.
pub fn Cut.left_out(self) -> List<Size> {
  spec passages = @master.book.passages
  claim every at: Size {
    result.has(at)
      == (is_emptied_for(passages, @configuration, at)
        and passages.get(at)?.parent is some(parent)
        and @has(parent))
  }

  // No passage goes missing without a word.
  claim every at in 0..passages.size {
    if belongs(passages, @configuration, at) {
      @has(at) != any outer in result { encloses(passages, outer, at) }
    }
  }

  proof passages_follow_parents(self)
  var outermost = List<Size>()
  for at, passage in @master.book.passages {
    invariant every done: Size {
      outermost.has(done)
        == (done < at
          and @emptied[done]
          and passages[done].parent is some(parent)
          and @kept[parent])
    }

    invariant every done in 0..at {
      if @applies[done] {
        @kept[done] != any outer in outermost { encloses(passages, outer, done) }
      }
    }

    if @emptied[at] and is_reached(passage, @kept) { outermost.push(at) }
  }

  outermost
}

pub spec fn keeps(kept: [Bool], at: Int) -> Bool { kept.get(at) == true }

pub spec fn Cut.has(self, at: Int) -> Bool { keeps(@kept, at) }

pub proof fn passages_follow_parents(cut: Cut) {
  claim every at, passage in cut.master.book.passages {
    if passage.parent is some(parent) {
      cut.kept[at] == (cut.applies[at] and not cut.emptied[at] and cut.kept[parent])
        and (cut.applies[parent] or not cut.applies[at])
    } else {
      cut.kept[at] == cut.applies[at]
    }
  }
}

// A mechanic never finds a list or a section whose content has all been cut.
pub proof fn nothing_is_left_bare(cut: Cut, container: Size, child: Size) {
  spec passages = cut.master.book.passages

  require cut.has(container), is_content_of(passages, container, child)

  claim any left in 0..passages.size { is_content_of(passages, container, left) and cut.has(left) }

  passages_follow_parents(cut)
}

// And never misses a paragraph, a step or anything else for their elevator, unless it's in a
// heading.
pub proof fn only_headings_are_lost(cut: Cut, at: Size) {
  spec passages = cut.master.book.passages

  require at < passages.size, belongs(passages, cut.configuration, at), not cut.has(at)

  claim is_emptied_for(passages, cut.configuration, at)
    or any outer, passage in passages { encloses(passages, outer, at) and not is_content(passage) }

  decreases at

  passages_follow_parents(cut)
  if passages[at].parent is some(parent) and not cut.emptied[at] {
    only_headings_are_lost(cut, parent)
  }
}
