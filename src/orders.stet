// The list of ordered elevators, which is a CSV file.
import csv
import unicode
import ./conditions { Configuration }

pub data Order { number: Text, configuration: Configuration }

pub data BadOrders { line: Size, message: Text }

const columns: List<Text> = ["order", "drive", "door", "controller"]

pub fn parse_orders(text: Str) -> List<Order> {
  read_rows(text) catch csv.ParseError(e) {
    fail BadOrders { line: e.line, message: "{e.kind.message()}" }
  }
}

fn read_rows(text: Str) -> List<Order> {
  var rows = csv.named_reader(text, ',')
  rows.rename_columns(name => name.trim().lower_ascii())
  for column in columns {
    if not rows.names.has(column) {
      fail BadOrders { line: 1, message: "there's no column named {column}" }
    }
  }

  // Numbers that differ only in case would be one file on some disks.
  var orders = List<Order>(), lines_by_key = Map<Text, Size>()
  while rows.next() {
    if rows.row.all(cell => cell.is_blank()) { continue }

    order = read_order(rows)
    key = unicode.name_key(order.number)
    if lines_by_key.get(key) is some(earlier) {
      fail BadOrders { line: rows.line, message: "order {order.number} is also on line {earlier}" }
    }

    lines_by_key[key] = rows.line
    orders.push(order)
  }

  orders
}

fn read_order(rows: csv.Reader) -> Order {
  number = required_cell(rows, "order")
  if not can_name_file(number) {
    fail BadOrders { line: rows.line, message: "\"{number}\" can't be the name of a file" }
  }

  configuration = Configuration {
    drive: required_cell(rows, "drive"),
    door: required_cell(rows, "door"),
    controller: required_cell(rows, "controller"),
  }

  Order { number, configuration }
}

fn required_cell(rows: csv.Reader, column: Str) -> Text {
  cell = unicode.trim(rows.get(column) else panic("the header was checked"))
  if cell.is_empty() {
    fail BadOrders { line: rows.line, message: "the {column} is blank" }
  }

  cell
}

fn can_name_file(number: Str) -> Bool {
  not number.starts_with(".")
    and number.char_list().all(c => c is not '/' | '\\' and not c.is_unsafe_to_print())
}
