const header = "order,drive,door,controller\n"

test "columns are found by name, and others are ignored" {
  expect parse_orders(
    "Customer,Door, drive ,order,controller\r\n\"Inn, The\", side,mrl,A-1 ,relay\r\n"
  )
    == [
      Order {
        number: "A-1",
        configuration: Configuration { drive: "mrl", door: "side", controller: "relay" },
        line: 2,
      },
    ]
}

test "a spreadsheet's byte-order mark and blank rows are skipped" {
  expect parse_orders("\u{feff}{header}\n,,,\nA,a,b,c\n").map(order => order.number) == ["A"]
  expect parse_orders(header).is_empty()
}

test "every order needs a number and all three types" {
  expect parse_orders("") fails BadSheet { line: 1, message: "there's no column named order" }
  expect parse_orders("order,drive,controller\n") fails BadSheet {
    line: 1,
    message: "there's no column named door",
  }

  expect parse_orders("{header}A,a, ,c\n") fails BadSheet { line: 2, message: "the door is blank" }
  expect parse_orders("{header},a,b,c\n") fails BadSheet { line: 2, message: "the order is blank" }
  expect parse_orders("{header}A,a,b,c\nB,a,b\n") fails BadSheet { line: 3, .. }
}

test "two orders can't share a manual's file" {
  expect parse_orders("{header}A-1,a,b,c\na-1,d,e,f\n") fails BadSheet {
    line: 3,
    message: "order a-1 is also on line 2",
  }
}

test "an order's number can't lead out of the folder, or hide its file" {
  number = each("../a", "a/b", "a\\b", ".a", "a\tb")
  expect parse_orders("{header}{number},a,b,c\n") fails BadSheet { line: 2, .. }
}
