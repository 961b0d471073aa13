// Finds what holds a table's values under their headings.
import ./book { Passage, attribute, is_element }

spec fn is_row(passage: Passage) -> Bool {
  is_element(passage.content, "row") or is_element(passage.content, "tr")
}

pub spec fn is_cell_of(passages: [Passage], row: Int, cell: Int) -> Bool {
  opaque

  outer = passages.get(row) else return false
  inner = passages.get(cell) else return false
  is_row(outer)
    and inner.parent == row
    and (is_element(inner.content, "entry")
      or is_element(inner.content, "entrytbl")
      or is_element(inner.content, "td")
      or is_element(inner.content, "th"))
}

// The parent's first `count` rows from position `at` on, or all of them if it has fewer.
spec fn first_rows(passages: [Passage], parent: Size?, at: Int, count: Int) -> [Int] {
  decreases max(passages.size - at, 0)

  passage = passages.get(at) else return []
  if count <= 0 { return [] }
  if is_row(passage) and passage.parent == parent {
    [at] + first_rows(passages, parent, at + 1, count - 1)
  } else {
    first_rows(passages, parent, at + 1, count)
  }
}

// The rows that a cell spans in the master, besides its own.
pub spec fn rows_below(passages: [Passage], row: Int, cell: Int) -> [Int] {
  opaque

  spanning = passages.get(cell) else return []
  first_rows(passages, passages.get(row)?.parent, row + 1, more_rows(spanning))
}

// In HTML's tables, a `rowspan` of 0 reaches to the last row.
fn more_rows(cell: Passage) -> Size {
  rowspan = count_in(cell, "rowspan") else 1
  if rowspan == 0 { Size.largest() } else { max(rowspan - 1, count_in(cell, "morerows") else 0) }
}

fn count_in(cell: Passage, name: Str) -> Size? {
  :element(element) = cell.content else return none
  written = try attribute(element, name)
  written.trim().trim_prefix("+").bytes.parse_size_clamped()
}
