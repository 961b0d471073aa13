import ./orders { OrderNumber }
import ./samples { traction }

// The claims on `publish` are about paths, and a proof can't see how a path is put together.
test "an order's file is named by its whole number" (number: OrderNumber) {
  expect manual_path("out", Order { number, configuration: traction, line: 2 }).display()
    == "out/{number}.xml"
}
