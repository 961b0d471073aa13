// Judges each of the catalog's elevators as a run would, and gathers what they have in common.
import printf
import ./book { Remark }
import ./catalog { Catalog }
import ./checks { cuts_soundly, reasons_to_withhold, spare_warnings }
import ./conditions { Condition, Configuration, meets }
import ./cut { Cut }
import ./master { Master }
import ./selection { Selector }

// A remark, and which elevators have it. There's no condition if they all do.
pub data Finding { remark: Remark, condition: Condition? }

pub data Survey { withheld: Size, reasons: List<Finding>, spare_warnings: List<Finding> }

// Each remark, with the places in the catalog of the elevators that have it.
type Tally = Map<Remark, List<Size>>

spec fn Finding.applies_to(self, elevator: Configuration) -> Bool {
  if @condition is some(condition) { meets(elevator, condition) }
}

// Whether a run would give this reason for the elevator, in these printed words.
spec fn has_reason(master: Master, elevator: Configuration, printed: Remark) -> Bool {
  opaque

  prints(reasons_to_withhold(Cut.new(master, elevator)), printed)
}

spec fn prints(remarks: [Remark], printed: Remark) -> Bool {
  any remark in remarks { as_printed(remark) == printed }
}

spec fn counts(tally: Tally, remark: Remark, elevator: Size) -> Bool {
  tally.get(remark) is some(places) and places.has(elevator)
}

pub fn Survey.of(master: Master, catalog: Catalog) -> Survey {
  claim every finding in result.reasons {
    every elevator in catalog.elevators {
      finding.applies_to(elevator) == has_reason(master, elevator, finding.remark)
    }
  }

  claim every elevator in catalog.elevators {
    every reason: Remark {
      if has_reason(master, elevator, reason) {
        any finding in result.reasons { finding.remark == reason }
      }
    }
  }

  claim result.withheld
    == catalog.elevators.keys().count(elevator => not cuts_soundly(master.book.passages, elevator))
  claim (result.withheld == 0)
    == every elevator in catalog.elevators { cuts_soundly(master.book.passages, elevator) }

  elevators = catalog.elevators.keys()
  var withheld = 0, reasons: Tally = Map(), spare: Tally = Map()
  for at, elevator in elevators {
    invariant withheld
      == elevators[..at].count(done => not cuts_soundly(master.book.passages, done))
    invariant every reason: Remark, place: Size {
      counts(reasons, reason, place)
        == (place < at and has_reason(master, elevators[place], reason))
    }

    cut = Cut.new(master, elevator)
    own_reasons = reasons_to_withhold(cut)
    if own_reasons.is_empty() {
      count_in(edit spare, spare_warnings(cut), at)
    } else {
      withheld += 1
      count_in(edit reasons, own_reasons, at)
    }
  }

  selector = Selector.new(catalog)
  Survey {
    withheld,
    reasons: findings(reasons, selector),
    spare_warnings: findings(spare, selector),
  }
}

fn count_in(edit tally: Tally, remarks: [Remark], elevator: Size) {
  claim every remark: Remark, place: Size {
    counts(tally, remark, place)
      == (counts(old tally, remark, place) or (place == elevator and prints(remarks, remark)))
  }

  for remark in remarks { tally.get_or_insert(as_printed(remark), []).push(elevator) }
}

// Remarks are merged and sorted by the words that a writer sees.
fn as_printed(remark: Remark) -> Remark {
  Remark { ..remark, message: printf.replace_control_chars(remark.message) }
}

fn findings(tally: Tally, selector: Selector) -> List<Finding> {
  claim every finding in result {
    every place, elevator in selector.catalog.elevators.keys() {
      finding.applies_to(elevator) == counts(tally, finding.remark, place)
    }
  }

  claim every remark, _ in tally {
    any finding in result { finding.remark == remark }
  }

  elevators = selector.catalog.elevators.keys()
  tally
    .map((remark, places) => {
      Finding { remark, condition: selector.condition_for(Set.of(places.map(at => elevators[at]))) }
    })
    .sorted_by(finding => (finding.remark.line, finding.remark.message[..]))
}
