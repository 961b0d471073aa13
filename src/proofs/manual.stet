// Why `render`, which makes one pass with a stack, writes the tree that `manual_xml` describes.
part of manual

// The rest of the manual, once the passages before `at` have been written.
spec fn still_to_come(
  master: Master,
  kept: [Bool],
  open: [OpenElement],
  is_in_tag: Bool,
  at: Int,
) -> [u8] {
  innermost = open.last() else return children_xml(master, kept, none, at)
  inside = children_xml(master, kept, innermost.position, at)
  own = if is_in_tag { ending(innermost.name, inside) } else { inside + end_tag(innermost.name) }
  own + still_to_come(master, kept, open[..open.size - 1], false, at)
}

spec fn are_open_before(open: [OpenElement], at: Int) -> Bool {
  every inner in 0..open.size {
    open[inner].position < at
      and every outer in 0..inner { open[outer].position < open[inner].position }
  }
}

// The writer has gone from `before` to `after` by writing the start of this passage.
spec fn has_added(
  master: Master,
  kept: [Bool],
  before: XmlWriter,
  after: XmlWriter,
  at: Int,
) -> Bool {
  passage = master.book.passages.get(at) else return false
  start = passage_opening(master, kept, at)
  if start.is_empty() {
    return passage.content is not :element(_) and after == before
  }

  written = before.out.bytes + (if before.is_in_tag { ">" } else { "" }) + start
  if passage.content is not :element(_) {
    return after.out == written and after.open == before.open and not after.is_in_tag
  }

  text = link_text(master, kept, at)
  after.open.size == before.open.size + 1
    and after.open[..before.open.size] == before.open
    and after.open[before.open.size].position == at
    and after.open[before.open.size].name == printed_name(master, at)
    and after.is_in_tag == text.is_empty()
    and after.out == if text.is_empty() { written } else { written + ">" + text }
}

proof fn adds_nothing(master: Master, kept: [Bool], open: [OpenElement], is_in_tag: Bool, at: Int) {
  require 0 <= at < master.book.passages.size
  require kept.get(at) != true
    or (master.book.passages[at].parent is some(parent)
      and every element in open { element.position != parent })
  claim still_to_come(master, kept, open, is_in_tag, at)
    == still_to_come(master, kept, open, is_in_tag, at + 1)

  if not open.is_empty() { adds_nothing(master, kept, open[..open.size - 1], false, at) }
}

proof fn has_no_more_children(master: Master, kept: [Bool], parent: Int, at: Int) {
  require at >= 0,
    every later in at..master.book.passages.size { master.book.passages[later].parent != parent }
  claim children_xml(master, kept, parent, at).is_empty()
  decreases max(master.book.passages.size - at, 0)

  if at < master.book.passages.size { has_no_more_children(master, kept, parent, at + 1) }
}

proof fn closes_finished_elements(
  master: Master,
  kept: [Bool],
  open: [OpenElement],
  is_in_tag: Bool,
  depth: Int,
  at: Int,
) {
  require 0 <= depth <= open.size, 0 <= at, are_open_before(open, at)
  require if master.book.passages.get(at)?.parent is some(parent) {
    depth > 0 and open[depth - 1].position == parent
  }

  claim still_to_come(master, kept, open, is_in_tag, at)
    == closings(open, is_in_tag, depth)
      + still_to_come(master, kept, open[..depth], is_in_tag and depth == open.size, at)

  if depth < open.size {
    has_no_more_children(master, kept, open[open.size - 1].position, at)
    closes_finished_elements(master, kept, open[..open.size - 1], false, depth, at)
  }
}

proof fn adds_one_passage(
  master: Master,
  kept: [Bool],
  before: XmlWriter,
  after: XmlWriter,
  at: Int,
) {
  require 0 <= at < master.book.passages.size, kept.get(at) == true
  require are_open_before(before.open, at),
    before.open.last()?.position == master.book.passages[at].parent
  require if before.is_in_tag { not before.open.is_empty() }
  require has_added(master, kept, before, after, at)
  claim are_open_before(after.open, at + 1)
  claim if after.is_in_tag { not after.open.is_empty() }
  claim after.out.bytes + still_to_come(master, kept, after.open, after.is_in_tag, at + 1)
    == before.out.bytes + still_to_come(master, kept, before.open, before.is_in_tag, at)

  if not before.open.is_empty() {
    adds_nothing(master, kept, before.open[..before.open.size - 1], false, at)
  }
}
