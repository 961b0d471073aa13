// Finds the alternative cells that would put a row's other values under different headings.
import ./book { Book, Passage, Remark, attribute }
import ./choices {
  Choice, are_the_choices, choice_roles, has_choice_role, is_alternative, is_named_alternative,
  is_offered_by_role, is_whole,
}
import ./tables { is_cell, is_cell_of }

// These say where a cell starts and how far it reaches.
const placing_attributes: List<Text> = [
  "colspan", "rowspan", "morerows", "colname", "namest", "nameend", "spanname",
]

fn agree_on(name: Str, first: Passage, second: Passage) -> Bool {
  (:element(one), :element(other)) = (first.content, second.content) else return false
  attribute(one, name) == attribute(other, name)
}

spec fn is_plain_cell(passages: [Passage], row: Int, at: Int) -> Bool {
  is_cell_of(passages, row, at)
    and passages.get(at) is some(cell)
    and not is_named_alternative(cell)
}

// A cell that's in two sets gives way to two cells, unless its fellows are in both as well.
spec fn are_in_same_sets(first: Passage, second: Passage) -> Bool {
  opaque

  every name: Text {
    has_choice_role(first, name) == has_choice_role(second, name)
  }
}

// Whether choosing `other` in place of `cell` leaves as much before each later plain cell.
spec fn can_stand_in(passages: [Passage], row: Int, cell: Int, other: Int) -> Bool {
  replaced = passages.get(cell) else return false
  chosen = passages.get(other) else return false
  (if is_cell_of(passages, row, other) {
    every name in placing_attributes { agree_on(name, replaced, chosen) }
  })
    and every plain: Size {
      if is_plain_cell(passages, row, plain) and cell < plain {
        is_cell_of(passages, row, other) and other < plain and are_in_same_sets(replaced, chosen)
      }
    }
}

spec fn is_interchangeable(passages: [Passage], row: Int, name: Str) -> Bool {
  opaque

  every cell: Size, other: Size {
    if is_cell_of(passages, row, cell)
        and is_alternative(passages, row, name, cell)
        and is_alternative(passages, row, name, other) {
      can_stand_in(passages, row, cell, other)
    }
  }
}

pub spec fn plain_cells_keep_places(passages: [Passage]) -> Bool {
  opaque

  every row: Size, name: Text { is_interchangeable(passages, row, name) }
}

pub fn find_misplaced_cells(book: Book, choices: [Choice]) -> List<Remark> {
  proved require are_the_choices(book.passages, choices)
  claim result.is_empty() == plain_cells_keep_places(book.passages)

  plain_cells = next_plain_cells(book)
  var flaws = List<Remark>()
  for done, choice in choices {
    invariant flaws.is_empty() == every earlier in choices[..done] {
      is_interchangeable(book.passages, earlier.parent, earlier.name)
    }

    flaws.append(flaws_of(book, choice, plain_cells))
  }

  flaws
}

// Compares each alternative with the first one that's a cell.
fn flaws_of(book: Book, choice: Choice, plain_cells: [Size?]) -> List<Remark> {
  proved require is_whole(book.passages, choice)
    and are_next_plain_cells(book.passages, plain_cells)
  claim result.is_empty() == is_interchangeable(book.passages, choice.parent, choice.name)

  first = choice.alternatives.first_where(at => is_cell(book, at)) else return []
  var flaws = List<Remark>()
  for done, other in choice.alternatives {
    invariant flaws.is_empty() == every earlier in choice.alternatives[..done] {
      can_stand_in(book.passages, choice.parent, first, earlier)
    }

    if mismatch(book, first, other, plain_cells[first]) is some(fault) {
      flaws.push(book.remark(other, "is an alternative to {book.locate(first)}, but {fault}"))
    }
  }

  prove every cell: Size, other: Size {
    if flaws.is_empty()
        and choice.alternatives.has(cell)
        and choice.alternatives.has(other)
        and is_cell_of(book.passages, choice.parent, cell) {
      can_stand_in(book.passages, choice.parent, cell, other)
    }
  } by {
    first_cell_decides(book.passages, choice.parent, first, cell, other)
  }

  flaws
}

proof fn first_cell_decides(passages: [Passage], row: Size, first: Size, cell: Size, other: Size) {
  claim if first <= cell
      and is_cell_of(passages, row, cell)
      and can_stand_in(passages, row, first, cell)
      and can_stand_in(passages, row, first, other) {
    can_stand_in(passages, row, cell, other)
  }
}

// `next_plain` is the first plain cell after `first` in their row.
fn mismatch(book: Book, first: Size, other: Size, next_plain: Size?) -> Text? {
  replaced = book.passages[first]
  chosen = book.passages[other]
  if is_cell(book, other)
      and placing_attributes.first_where(name => not agree_on(name, replaced, chosen))
        is some(name) {
    return "differs from it in {name}"
  }

  plain = try next_plain
  if not is_cell(book, other) { return "isn't a cell, so {book.locate(plain)} could move" }
  if plain < other { return "{book.locate(plain)} stands between them" }
  if not have_same_choices(replaced, chosen) {
    return "isn't in the same sets, so {book.locate(plain)} could move"
  }

  none
}

fn have_same_choices(first: Passage, second: Passage) -> Bool {
  claim result == are_in_same_sets(first, second)

  Set.of(choice_roles(first)) == Set.of(choice_roles(second))
}

// The row's first plain cell from position `at` on.
spec fn plain_cell_from(passages: [Passage], row: Int, at: Int) -> Int? {
  claim if result is some(found) { found >= at and is_plain_cell(passages, row, found) }
  claim every plain: Int {
    if plain >= at and is_plain_cell(passages, row, plain) {
      result is some(found) and found <= plain
    }
  }

  decreases max(passages.size - at, 0)

  if at >= passages.size { return none }
  if is_plain_cell(passages, row, at) { at } else { plain_cell_from(passages, row, at + 1) }
}

spec fn are_next_plain_cells(passages: [Passage], plain_cells: [Size?]) -> Bool {
  plain_cells.size == passages.size and every at, found in plain_cells {
    if passages[at].parent is some(row) { found == plain_cell_from(passages, row, at) }
  }
}

// For each child of a row, the first plain cell from there on.
fn next_plain_cells(book: Book) -> List<Size?> {
  claim are_next_plain_cells(book.passages, result)

  var all: List<Size?> = List.filled(book.passages.size, none)
  var by_row = Map<Size, Size>()
  for at, passage in reverse book.passages {
    invariant every row: Size { by_row.get(row) == plain_cell_from(book.passages, row, at) }

    row = passage.parent else continue
    if is_cell(book, at) and not is_offered_by_role(passage) { by_row[row] = at }
    all[at] = by_row.get(row)
  }

  all
}
