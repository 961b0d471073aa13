// Keeps the output folder in step with the master and the orders.
import io
import ./book { Remark }
import ./catalog { Catalog }
import ./checks { cuts_soundly, reasons_to_withhold, spare_warnings }
import ./conditions { Configuration }
import ./cut { Cut, kept_by }
import ./manual { manual_xml }
import ./master { Master }
import ./orders { Order }
import ./report { Report, verdict_line, verdicts_in }

pub fn manual_path(folder: Path, order: Order) -> Path { "{folder}/{order.number}.xml" }

// Besides a sound cut, an elevator needs a place in the catalog, if there is one.
pub spec fn gets_manual(master: Master, catalog: Catalog?, elevator: Configuration) -> Bool {
  (if catalog is some(built) { built.elevators.has(elevator) })
    and cuts_soundly(master.book.passages, elevator)
}

pub spec fn manual_for(master: Master, order: Order) -> [u8] {
  manual_xml(master, kept_by(master.book.passages, order.configuration))
}

// The order's file has been saved with its own manual, or else removed.
pub spec fn is_settled(master: Master, catalog: Catalog?, order: Order, folder: Path) -> Bool {
  if gets_manual(master, catalog, order.configuration) {
    any io.save(path, contents) returned _ {
      path == manual_path(folder, order) and contents == manual_for(master, order)
    }
  } else {
    io.remove(manual_path(folder, order)) returned _
  }
}

pub spec fn verdicts_for(master: Master, catalog: Catalog?, orders: [Order]) -> [[u8]] {
  orders.map(order => verdict_line(order, gets_manual(master, catalog, order.configuration)))
}

pub fn publish(
  master: Master,
  catalog: Catalog?,
  orders: [Order],
  orders_name: Str,
  folder: Path,
  edit report: Report,
) {
  proved require if catalog is some(built) { built.covers(master.book.passages) }
  claim never uses files except [io.make_folders, io.lock, io.save, io.remove]
  claim before io.save(path, contents, durable) {
    durable and any order in orders {
      path == manual_path(folder, order)
        and gets_manual(master, catalog, order.configuration)
        and contents == manual_for(master, order)
    }
  }

  claim before io.remove(path, durable) {
    durable and any order in orders {
      path == manual_path(folder, order) and not gets_manual(master, catalog, order.configuration)
    }
  }

  claim if succeeds {
    every order in orders { is_settled(master, catalog, order, folder) }
  }

  claim if succeeds {
    verdicts_in(report.text) == verdicts_in(old report.text) + verdicts_for(master, catalog, orders)
      and report.has_withheld
        == (old report.has_withheld
          or any order in orders { not gets_manual(master, catalog, order.configuration) })
  }

  io.make_folders(folder)
  _lock = io.lock("{folder}/")

  for done, order in orders {
    invariant every earlier in orders[..done] { is_settled(master, catalog, earlier, folder) }
    invariant verdicts_in(report.text)
      == verdicts_in(old report.text) + verdicts_for(master, catalog, orders[..done])
    invariant report.has_withheld
      == (old report.has_withheld or any earlier in orders[..done] {
        not gets_manual(master, catalog, earlier.configuration)
      })

    path = manual_path(folder, order)
    if catalog is some(built) and not built.elevators.has(order.configuration) {
      io.remove(path)
      report.add_outside_catalog(order, orders_name)
      continue
    }

    cut = Cut.new(master, order.configuration)
    reasons = save_or_withhold(cut, path)
    if reasons.is_empty() {
      report.add_written(order, notes_on(cut))
    } else {
      report.add_withheld(order, reasons)
    }
  }
}

// The report sorts these by line, and keeps their order on a tie.
fn notes_on(cut: Cut) -> List<Remark> {
  spare_warnings(cut) + cut.left_out()
    .map(at => cut.master.book.remark(at, "is left out, since the cut has emptied it"))
}

// Returns the reasons for withholding the manual, if there are any.
fn save_or_withhold(cut: Cut, path: Path) -> List<Remark> {
  spec can_issue = cuts_soundly(cut.master.book.passages, cut.configuration)
  claim if succeeds { result.is_empty() == can_issue }
  claim if succeeds and can_issue { save_manual(path: path) returned _ }
  claim if succeeds and not can_issue { io.remove(path: path) returned _ }

  reasons = reasons_to_withhold(cut)

  // A manual from an earlier run would otherwise be shipped as if it had passed.
  if reasons.is_empty() { save_manual(cut, path) } else { io.remove(path) }
  reasons
}

fn save_manual(cut: Cut, path: Path) {
  proved require cuts_soundly(cut.master.book.passages, cut.configuration)

  io.save(path, manual.render(cut))
}
