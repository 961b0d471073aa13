// Finds the tagged passages that no order uses.
import ./book { Remark }
import ./cut { Cut, belongs }
import ./master { Master }
import ./orders { Order }

// An order whose manual is withheld still counts, since it'll need its passages once that's mended.
pub fn find_unused(master: Master, orders: [Order]) -> List<Size> {
  claim every at, passage in master.book.passages {
    result.has(at)
      == (passage.condition is not none
        and every order in orders { not belongs(master.book.passages, order.configuration, at) })
  }

  passages = master.book.passages
  var unused = List<Size>()
  for at, passage in passages {
    if passage.condition is not none { unused.push(at) }
  }

  for order in orders {
    cut = Cut.new(master, order.configuration)
    unused.retain(at => not cut.kept[at])
  }

  unused
}

pub fn describe_unused(master: Master, at: Size) -> Remark {
  condition = master.book.passages[at].condition else panic("an unused passage is tagged")
  master.book.remark(at, "for {condition.written}")
}
