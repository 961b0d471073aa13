// What the CSV inputs have in common. They come from spreadsheets.
import csv
import unicode

pub data BadSheet { line: Size, message: Text }

// Other columns are allowed, and the names may have capitals or spaces around them.
pub fn open_sheet(text: Str, columns: [Text]) -> csv.Reader {
  from text

  var rows = csv.named_reader(text, ',') catch e { fail malformed(e) }
  rows.rename_columns(name => name.trim().lower_ascii()) catch e { fail malformed(e) }
  for column in columns {
    if not rows.names.has(column) {
      fail BadSheet { line: 1, message: "there's no column named {column}" }
    }
  }

  rows
}

// Moves to the next row that isn't blank, and returns false if there's none.
pub fn next_row(edit rows: csv.Reader) -> Bool {
  loop {
    has_row = rows.next() catch e { fail malformed(e) }
    if not has_row { return false }
    if not rows.row.all(cell => cell.is_blank()) { return true }
  }
}

pub fn required_cell(rows: csv.Reader, column: Str) -> Text {
  cell = unicode.trim(rows.get(column) else panic("the header was checked"))
  if cell.is_empty() {
    fail BadSheet { line: rows.line, message: "the {column} is blank" }
  }

  cell
}

fn malformed(e: csv.ParseError) -> BadSheet {
  BadSheet { line: e.line, message: "{e.kind.message()}" }
}
