import ./samples { hydraulic, hydraulic_only, problems_for, traction }

test "a row can't lose a cell" {
  (row, cell) = each(("row", "entry"), ("row", "entrytbl"), ("tr", "td"), ("tr", "th"))
  body = "<{row}><{cell}/>\n<{cell} {hydraulic_only}/></{row}>"
  expect problems_for(hydraulic, body).is_empty()
  expect problems_for(traction, body) == ["1: {row} is kept, but {cell} on line 2 is cut"]
}

test "a whole row, a cell's text or an alternative cell may be cut" {
  body = each(
    "<row {hydraulic_only}><entry {hydraulic_only}>80 Nm</entry></row>",
    "<row><entry><phrase {hydraulic_only}>80 Nm</phrase></entry></row>",
    "<row><entry role='choice:a' {hydraulic_only}/><entry role='choice:a' condition='drive=traction'/></row>",
    "<row><entry xmlns='urn:other' {hydraulic_only}/></row>",
  )

  expect problems_for(traction, body).is_empty()
}

// The second of four rows has the cell, and one of them is cut.
fn table_without(cut: Int, row: Str, cell: Str) -> Text {
  rows = [0, 1, 2, 3].map(at => {
    "<{row} {if at == cut { hydraulic_only } else { "" }}>{if at == 1 { cell } else { "" }}</{row}>"
  })

  "<tbody>{rows.join(" <?page?>")}</tbody>"
}

test "a cell's rows are kept or cut together" {
  (row, cell, span, last) = each(
    ("row", "entry", "morerows='1'", 2),
    ("row", "entry", "morerows=' 2 '", 3),
    ("row", "entry", "morerows='99999999999999999999'", 3),
    ("row", "entry", "morerows='1' rowspan='1'", 2),
    ("tr", "td", "rowspan='2'", 2),
    ("tr", "th", "rowspan='+3'", 3),
    ("tr", "td", "rowspan='0'", 3),
  )

  cut = each(0..4)
  body = table_without(cut, row, "<{cell} {span}/>")
  expect problems_for(hydraulic, body).is_empty()
  expect problems_for(traction, body)
    == if 1 <= cut <= last { ["1: {cell} spans rows of which only some are kept"] } else { [] }
}

test "a cell that spans no other row doesn't tie any" {
  span = each("morerows='0'", "morerows='-1'", "morerows=''", "rowspan='1'", "rowspan='two'")
  expect problems_for(traction, table_without(each(1, 2), "row", "<entry {span}/>")).is_empty()
}

test "a span counts only the rows of its own part of its own table" {
  inner = "<entrytbl><tbody><row {hydraulic_only}/><row/></tbody></entrytbl>"
  head = "<thead><row><entry morerows='5'/>{inner}</row></thead>"
  expect problems_for(traction, "{head}<tbody><row {hydraulic_only}/></tbody>").is_empty()
  expect problems_for(traction, "<row><entry morerows='1'/>{inner}</row><row {hydraulic_only}/>")
    == ["1: entry spans rows of which only some are kept"]
}
