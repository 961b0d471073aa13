// Finds the alternative cells that would put a row's other values under different headings.
import ./book { Passage, attribute }
import ./choices { has_choice_role, is_alternative, is_named_alternative }
import ./tables { is_cell_of }

// These say where a cell starts and how far it reaches.
const placing_attributes: List<Text> = [
  "colspan", "rowspan", "morerows", "colname", "namest", "nameend", "spanname",
]

fn agree_on(name: Str, first: Passage, second: Passage) -> Bool {
  (:element(one), :element(other)) = (first.content, second.content) else return false
  attribute(one, name) == attribute(other, name)
}

spec fn is_plain_cell(passages: [Passage], row: Int, at: Int) -> Bool {
  is_cell_of(passages, row, at)
    and passages.get(at) is some(cell)
    and not is_named_alternative(cell)
}

// A cell that's in two sets gives way to two cells, unless its fellows are in both as well.
spec fn are_in_same_sets(first: Passage, second: Passage) -> Bool {
  opaque

  every name: Text {
    has_choice_role(first, name) == has_choice_role(second, name)
  }
}

// Whether choosing `other` in place of `cell` leaves as much before each later plain cell.
spec fn can_stand_in(passages: [Passage], row: Int, cell: Int, other: Int) -> Bool {
  replaced = passages.get(cell) else return false
  chosen = passages.get(other) else return false
  (if is_cell_of(passages, row, other) {
    every name in placing_attributes { agree_on(name, replaced, chosen) }
  })
    and every plain: Size {
      if is_plain_cell(passages, row, plain) and cell < plain {
        is_cell_of(passages, row, other) and other < plain and are_in_same_sets(replaced, chosen)
      }
    }
}

pub spec fn plain_cells_keep_places(passages: [Passage]) -> Bool {
  opaque

  every row: Size, name: Text, cell: Size, other: Size {
    if is_cell_of(passages, row, cell)
        and is_alternative(passages, row, name, cell)
        and is_alternative(passages, row, name, other) {
      can_stand_in(passages, row, cell, other)
    }
  }
}
