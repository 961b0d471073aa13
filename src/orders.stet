// The list of ordered elevators, which is a CSV file.
import csv
import unicode
import ./conditions { Configuration }

// It names a file, and starts a line of the report.
pub type OrderNumber = Text
  where not it.is_empty()
    and it[0] is not '.' | ' '
    and not it.has('/')
    and not it.has('\n')
    and not it.has('\0')

pub data Order { number: OrderNumber, configuration: Configuration }

pub data BadOrders { line: Size, message: Text }

const columns: List<Text> = ["order", "drive", "door", "controller"]

pub spec fn have_own_numbers(orders: [Order]) -> Bool {
  every later in 0..orders.size {
    every earlier in 0..later { orders[earlier].number != orders[later].number }
  }
}

pub fn parse_orders(text: Str) -> List<Order> {
  claim if succeeds { have_own_numbers(result) }

  read_rows(text) catch csv.ParseError(e) {
    fail BadOrders { line: e.line, message: "{e.kind.message()}" }
  }
}

fn read_rows(text: Str) -> List<Order> {
  claim if succeeds { have_own_numbers(result) }

  var rows = csv.named_reader(text, ',')
  rows.rename_columns(name => name.trim().lower_ascii())
  for column in columns {
    if not rows.names.has(column) {
      fail BadOrders { line: 1, message: "there's no column named {column}" }
    }
  }

  // Numbers that differ only in case would be one file on some disks.
  var orders = List<Order>(), lines_by_key = Map<Text, Size>()
  while rows.next() {
    invariant every order in orders { lines_by_key.has(unicode.name_key(order.number)) }

    if rows.row.all(cell => cell.is_blank()) { continue }

    order = read_order(rows)
    key = unicode.name_key(order.number)
    if lines_by_key.get(key) is some(earlier) {
      fail BadOrders { line: rows.line, message: "order {order.number} is also on line {earlier}" }
    }

    lines_by_key[key] = rows.line
    orders.push(order)
  }

  orders
}

fn read_order(rows: csv.Reader) -> Order {
  written = required_cell(rows, "order")
  number = as_order_number(written)
    else fail BadOrders { line: rows.line, message: "\"{written}\" can't be the name of a file" }

  configuration = Configuration {
    drive: required_cell(rows, "drive"),
    door: required_cell(rows, "door"),
    controller: required_cell(rows, "controller"),
  }

  Order { number, configuration }
}

fn required_cell(rows: csv.Reader, column: Str) -> Text {
  cell = unicode.trim(rows.get(column) else panic("the header was checked"))
  if cell.is_empty() {
    fail BadOrders { line: rows.line, message: "the {column} is blank" }
  }

  cell
}

fn as_order_number(written: Str) -> OrderNumber? {
  if written.char_list().any(c => c == '\\' or c.is_unsafe_to_print()) { return none }
  OrderNumber.of(written)
}
