// Finds the tagged passages that none of a list of elevators uses.
import ./book { Remark }
import ./conditions { Configuration }
import ./cut { belongs, find_applying }
import ./master { Master }

// One whose manual is withheld still counts, since it'll need its passages once that's mended.
// A list or section that's left out for being emptied counts as used too.
pub fn find_unused(master: Master, elevators: [Configuration]) -> List<Size> {
  claim every at, passage in master.book.passages {
    result.has(at)
      == (passage.condition is not none
        and every elevator in elevators { not belongs(master.book.passages, elevator, at) })
  }

  passages = master.book.passages
  var unused = List<Size>()
  for at, passage in passages {
    if passage.condition is not none { unused.push(at) }
  }

  for elevator in elevators {
    applies = find_applying(master.book, elevator)
    unused.retain(at => not applies[at])
  }

  unused
}

pub fn describe_unused(master: Master, at: Size) -> Remark {
  condition = master.book.passages[at].condition else panic("an unused passage is tagged")
  master.book.remark(at, "for {condition.written}")
}
