// Judges each of the catalog's elevators as a run would, and gathers what they have in common.
import printf
import ./book { Remark }
import ./catalog { Catalog }
import ./checks { is_fit_to_issue, reasons_to_withhold, spare_warnings }
import ./conditions { Condition }
import ./cut { Cut }
import ./master { Master }
import ./selection { Selector }

// A remark, and which elevators have it. There's no condition if they all do.
pub data Finding { remark: Remark, condition: Condition? }

pub data Survey { withheld: Size, reasons: List<Finding>, spare_warnings: List<Finding> }

// Each remark, with the places in the catalog of the elevators that have it.
type Tally = Map<Remark, List<Size>>

pub fn Survey.of(master: Master, catalog: Catalog) -> Survey {
  claim (result.withheld == 0)
    == every elevator in catalog.elevators { is_fit_to_issue(master.book.passages, elevator) }

  elevators = catalog.elevators.keys()
  var withheld = 0, reasons: Tally = Map(), spare: Tally = Map()
  for at, elevator in elevators {
    cut = Cut.new(master, elevator)
    own_reasons = reasons_to_withhold(cut)
    if own_reasons.is_empty() {
      count_in(edit spare, spare_warnings(cut), at)
    } else {
      withheld += 1
      count_in(edit reasons, own_reasons, at)
    }
  }

  selector = Selector.new(catalog)
  Survey {
    withheld,
    reasons: findings(reasons, selector),
    spare_warnings: findings(spare, selector),
  }
}

fn count_in(edit tally: Tally, remarks: [Remark], elevator: Size) {
  for remark in remarks { tally.get_or_insert(as_printed(remark), []).push(elevator) }
}

// Remarks are merged and sorted by the words that a writer sees.
fn as_printed(remark: Remark) -> Remark {
  Remark { ..remark, message: printf.replace_control_chars(remark.message) }
}

fn findings(tally: Tally, selector: Selector) -> List<Finding> {
  elevators = selector.catalog.elevators.keys()
  tally
    .map((remark, places) => {
      Finding { remark, condition: selector.condition_for(Set.of(places.map(at => elevators[at]))) }
    })
    .sorted_by(finding => (finding.remark.line, finding.remark.message[..]))
}
