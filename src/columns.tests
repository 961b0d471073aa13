import random
import ./samples { flaws_in, hydraulic, problems_for, traction }

// A child of a row. A plain cell is in no set, and is for every drive.
type Child { name: Text = "td", sets: List<Text> = [], drive: Text = "", width: Int = 1 }

fn Child.xml(self) -> Text {
  roles = @sets.map(set => "choice:{set}").join(" ")
  condition = if @drive.is_empty() { "" } else { "condition='drive={@drive}'" }
  "<{@name} role='{roles}' colspan='{@width}' {condition}/>"
}

// Up to two plain cells and two sets of alternatives, in any order, with at most one oddity.
fn draw_row(seed: u64) -> List<Child> {
  var rng = random.new(seed), row = List<Child>()
  for set in ["a", "b"] {
    width = 1 + rng.below(2)
    for drive in ["traction", "hydraulic"] { row.push(Child { sets: [set], drive, width }) }
  }

  match rng.below(6) {
    0 => row[rng.below(4)].width += 1
    1 => row[rng.below(4)].name = "phrase"
    2 => row[0].sets.extend(row.remove(2).sets)
    else => {}
  }

  rng.shuffle(edit row)
  for _ in 0..rng.below(3) { row.insert(rng.below(row.size + 1), Child {}) }
  row
}

fn plain_columns(row: [Child], drive: Str) -> List<Int> {
  var columns = List<Int>(), column = 0
  for child in row {
    if child.sets.is_empty() { columns.push(column) }
    if child.name == "td" and (child.sets.is_empty() or child.drive == drive) {
      column += child.width
    }
  }

  columns
}

// Whether two cells of one set differ in width, or have a plain cell between them.
fn has_mismatched_pair(row: [Child]) -> Bool {
  cells = row.filter(child => child.name == "td")
  for later, cell in cells {
    for earlier, other in cells[..later] {
      is_apart = cells[earlier..later].any(between => between.sets.is_empty())
      if other.sets.any(set => cell.sets.has(set)) and (is_apart or other.width != cell.width) {
        return true
      }
    }
  }

  false
}

test "a row is refused just when a plain cell would move, or two alternatives don't match" {
  row = draw_row(u64(each(0..600)))
  body = "<tr>{row.map(child => child.xml()).join("")}</tr>"
  would_move = plain_columns(row, "traction") != plain_columns(row, "hydraulic")
  if would_move or has_mismatched_pair(row) {
    expect not flaws_in(body).is_empty()
  } else {
    expect problems_for(traction, body).is_empty() and problems_for(hydraulic, body).is_empty()
  }
}

fn alternative(name: Str, attributes: Str = "") -> Text {
  "<{name} role='choice:a' {attributes}/>\n"
}

test "alternative cells have to agree, as written, on where they start and how far they reach" {
  (row, cell) = each(("row", "entry"), ("row", "entrytbl"), ("tr", "td"), ("tr", "th"))
  name = each("colspan", "rowspan", "morerows", "colname", "namest", "nameend", "spanname")
  first = alternative(cell, "{name}='1'")
  other = alternative(cell, each("", "{name}='2'", "{name}='01'"))
  expect flaws_in("<{row}>{first}{first}</{row}>").is_empty()
  expect flaws_in("<{row}>{first}{first}{other}</{row}>")
    == ["3: {cell} is an alternative to {cell} on line 1, but differs from it in {name}"]
}

test "alternative cells may differ in other attributes, and have all but plain cells between them" {
  between = each("", "<indexterm/>", "<?page?>", "<entry xmlns='urn:other'/>")
  inner = alternative("entrytbl").replace("/>", "><row><entry/></row></entrytbl>")
  expect flaws_in("<row>{inner}{between}{alternative("entry", "align='left'")}<entry/></row>")
    .is_empty()
}

test "alternatives that aren't cells may differ and stand apart" {
  (outer, name) = each(("tbody", "row"), ("para", "entry"))
  body = "<{outer}>{alternative(name, "colspan='2'")}<{name}/>{alternative(name)}</{outer}>"
  expect flaws_in(body).is_empty()
}

test "a plain cell can't follow alternatives that give a row more cells or fewer" {
  expect flaws_in("<tr>{alternative("td")}{alternative("phrase")}<td/></tr>")
    == ["2: phrase is an alternative to td on line 1, but isn't a cell, so td on line 3 could move"]

  both = "<td role='choice:a choice:b'/>\n"
  expect flaws_in("<tr>{both}{both.replace("a choice:b", "b choice:a")}<td/></tr>").is_empty()
  expect flaws_in("<tr>{both}{both}{alternative("td")}<td/></tr>") == [
    "3: td is an alternative to td on line 1, but isn't in the same sets, so td on line 4 could move",
  ]
}
