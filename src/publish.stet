// Keeps the output folder in step with the master and the orders.
import io
import ./cut { Cut }
import ./manual
import ./master { Master }
import ./orders { Order }
import ./report { Report }

pub fn manual_path(folder: Path, order: Order) -> Path { "{folder}/{order.number}.xml" }

pub fn publish(master: Master, orders: [Order], folder: Path, edit report: Report) {
  io.make_folders(folder)
  _lock = io.lock("{folder}/")

  for order in orders {
    cut = Cut.new(master, order.configuration)
    io.save(manual_path(folder, order), manual.render(cut))
    report.add_written(order)
  }
}
