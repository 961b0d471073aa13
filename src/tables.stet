// Finds what holds a table's values under their headings.
import ./book { Book, Passage, attribute, is_element }

// These are positions of passages. `rows_below` has the other rows that the cell spans.
pub data Cell { at: Size, row: Size, rows_below: List<Size> }

spec fn is_row(passage: Passage) -> Bool {
  is_element(passage.content, "row") or is_element(passage.content, "tr")
}

pub spec fn is_cell_of(passages: [Passage], row: Int, cell: Int) -> Bool {
  opaque

  outer = passages.get(row) else return false
  inner = passages.get(cell) else return false
  is_row(outer)
    and inner.parent == row
    and (is_element(inner.content, "entry")
      or is_element(inner.content, "entrytbl")
      or is_element(inner.content, "td")
      or is_element(inner.content, "th"))
}

// The parent's first `count` rows from position `at` on, or all of them if it has fewer.
spec fn first_rows(passages: [Passage], parent: Size?, at: Int, count: Int) -> [Int] {
  claim every row in result {
    passages.get(row) is some(passage) and is_row(passage) and passage.parent == parent
  }

  decreases max(passages.size - at, 0)

  passage = passages.get(at) else return []
  if count <= 0 { return [] }
  if is_row(passage) and passage.parent == parent {
    [at] + first_rows(passages, parent, at + 1, count - 1)
  } else {
    first_rows(passages, parent, at + 1, count)
  }
}

// The rows that a cell spans in the master, besides its own.
pub spec fn rows_below(passages: [Passage], row: Int, cell: Int) -> [Int] {
  opaque

  spanning = passages.get(cell) else return []
  first_rows(passages, passages.get(row)?.parent, row + 1, more_rows(spanning))
}

pub spec fn are_the_cells(passages: [Passage], cells: [Cell]) -> Bool {
  (every cell in cells {
    is_cell_of(passages, cell.row, cell.at)
      and cell.rows_below == rows_below(passages, cell.row, cell.at)
  })
    and every row: Size, at: Size {
      if is_cell_of(passages, row, at) {
        any cell in cells { cell.at == at and cell.row == row }
      }
    }
}

pub fn find_cells(book: Book) -> List<Cell> {
  claim are_the_cells(book.passages, result)

  var cells = List<Cell>()
  for at, passage in book.passages {
    invariant every cell in cells {
      is_cell_of(book.passages, cell.row, cell.at)
        and cell.rows_below == rows_below(book.passages, cell.row, cell.at)
    }

    invariant every row: Size, done: Size {
      if done < at and is_cell_of(book.passages, row, done) {
        any cell in cells { cell.at == done and cell.row == row }
      }
    }

    if passage.parent is some(row) and is_cell(book, at) {
      cells.push(Cell { at, row, rows_below: rows_after(book, row, more_rows(passage)) })
    }
  }

  cells
}

pub fn is_cell(book: Book, at: Size) -> Bool {
  claim every row: Int {
    is_cell_of(book.passages, row, at) == (result and book.passages[at].parent == row)
  }

  book.passages[at].parent is some(row)
    and is_table_row(book, row)
    and ["entry", "entrytbl", "td", "th"].any(name => book.is_named(at, name))
}

fn is_table_row(book: Book, at: Size) -> Bool {
  book.is_named(at, "row") or book.is_named(at, "tr")
}

fn rows_after(book: Book, row: Size, count: Size) -> List<Size> {
  claim result == first_rows(book.passages, book.passages[row].parent, row + 1, count)

  parent = book.passages[row].parent
  var rows = List<Size>(), at = row + 1
  while rows.size < count and book.passages.get(at) is some(passage) {
    invariant rows + first_rows(book.passages, parent, at, count - rows.size)
      == first_rows(book.passages, parent, row + 1, count)

    if passage.parent is some(inner) and parent is some(outer) and inner < outer {
      proof has_no_more_rows(book.passages, outer, at, count - rows.size)
      break
    }

    if passage.parent == parent and is_table_row(book, at) { rows.push(at) }
    at += 1
  }

  rows
}

proof fn has_no_more_rows(passages: [Passage], parent: Size, at: Int, count: Int) {
  require at >= 0, every later in at..passages.size { passages[later].parent != parent }
  claim first_rows(passages, parent, at, count).is_empty()
  decreases max(passages.size - at, 0)

  if at < passages.size { has_no_more_rows(passages, parent, at + 1, count) }
}

// In HTML's tables, a `rowspan` of 0 reaches to the last row.
fn more_rows(cell: Passage) -> Size {
  rowspan = count_in(cell, "rowspan") else 1
  if rowspan == 0 { Size.largest() } else { max(rowspan - 1, count_in(cell, "morerows") else 0) }
}

fn count_in(cell: Passage, name: Str) -> Size? {
  :element(element) = cell.content else return none
  written = try attribute(element, name)
  written.trim().trim_prefix("+").bytes.parse_size_clamped()
}
