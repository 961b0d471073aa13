// Keeps the output folder in step with the master and the orders.
import io
import ./checks { Problem, find_problems, is_fit_to_issue, spare_warnings }
import ./cut { Cut }
import ./manual
import ./master { Master }
import ./orders { Order }
import ./report { Report }

pub fn manual_path(folder: Path, order: Order) -> Path { "{folder}/{order.number}.xml" }

pub fn publish(master: Master, orders: [Order], folder: Path, edit report: Report) {
  io.make_folders(folder)
  _lock = io.lock("{folder}/")

  for order in orders {
    cut = Cut.new(master, order.configuration)
    problems = save_or_withhold(cut, manual_path(folder, order))
    if problems.is_empty() {
      report.add_written(order, spare_warnings(cut))
    } else {
      report.add_withheld(order, problems.map(problem => problem.explain(master.book)))
    }
  }
}

// Returns the reasons for withholding the manual, if there are any.
fn save_or_withhold(cut: Cut, path: Path) -> List<Problem> {
  claim if succeeds { result.is_empty() == is_fit_to_issue(cut) }
  claim if succeeds and is_fit_to_issue(cut) { save_manual(path: path) returned _ }
  claim if succeeds and not is_fit_to_issue(cut) { io.remove(path: path) returned _ }

  problems = find_problems(cut)

  // A manual from an earlier run would otherwise be shipped as if it had passed.
  if problems.is_empty() { save_manual(cut, path) } else { io.remove(path) }
  problems
}

fn save_manual(cut: Cut, path: Path) {
  proved require is_fit_to_issue(cut)

  io.save(path, manual.render(cut))
}
