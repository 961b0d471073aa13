// The list of ordered elevators, which is a CSV file.
import csv
import unicode
import ./conditions { Configuration }
import ./sheet { BadSheet, next_row, open_sheet, required_cell }

// It names a file, and starts a line of the report.
pub type OrderNumber = Text
  where not it.is_empty()
    and it[0] is not '.' | ' '
    and not it.has('/')
    and not it.has('\n')
    and not it.has('\0')

pub data Order { number: OrderNumber, configuration: Configuration, line: Size }

const columns: List<Text> = ["order", "drive", "door", "controller"]

pub spec fn have_own_numbers(orders: [Order]) -> Bool {
  every later in 0..orders.size {
    every earlier in 0..later { orders[earlier].number != orders[later].number }
  }
}

pub fn parse_orders(text: Str) -> List<Order> {
  claim if succeeds { have_own_numbers(result) }

  var rows = open_sheet(text, columns)

  // Numbers that differ only in case would be one file on some disks.
  var orders = List<Order>(), lines_by_key = Map<Text, Size>()
  while next_row(edit rows) {
    invariant every order in orders { lines_by_key.has(unicode.name_key(order.number)) }

    order = read_order(rows)
    key = unicode.name_key(order.number)
    if lines_by_key.get(key) is some(earlier) {
      fail BadSheet { line: rows.line, message: "order {order.number} is also on line {earlier}" }
    }

    lines_by_key[key] = rows.line
    orders.push(order)
  }

  orders
}

fn read_order(rows: csv.Reader) -> Order {
  written = required_cell(rows, "order")
  number = as_order_number(written)
    else fail BadSheet { line: rows.line, message: "\"{written}\" can't be the name of a file" }

  configuration = Configuration {
    drive: required_cell(rows, "drive"),
    door: required_cell(rows, "door"),
    controller: required_cell(rows, "controller"),
  }

  Order { number, configuration, line: rows.line }
}

fn as_order_number(written: Str) -> OrderNumber? {
  if written.char_list().any(c => c == '\\' or c.is_unsafe_to_print()) { return none }
  OrderNumber.of(written)
}
