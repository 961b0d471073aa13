// Words a selection of the catalog's elevators as a condition.
import ./catalog { Catalog }
import ./conditions { Clause, Condition, Configuration, Option, Requirement }

// In order of preference. If none of these will do, a condition needs all three options.
const shorter_choices: List<List<Option>> = [
  [:drive],
  [:door],
  [:controller],
  [:drive, :door],
  [:drive, :controller],
  [:door, :controller],
]

// Blanks the types of the other options.
fn reduced(elevator: Configuration, options: [Option]) -> Configuration {
  Configuration {
    drive: if options.has(:drive) { elevator.drive } else { "" },
    door: if options.has(:door) { elevator.door } else { "" },
    controller: if options.has(:controller) { elevator.controller } else { "" },
  }
}

// The catalog's elevators, by their types for just these options.
type Grouping { options: List<Option>, groups: Map<Configuration, List<Configuration>> }

fn Grouping.tells_apart(self, selected: Set<Configuration>) -> Bool {
  var seen = Set<Configuration>()
  for elevator in selected {
    key = reduced(elevator, @options)
    if seen.add(key) and not @groups[key].all(alike => selected.has(alike)) { return false }
  }

  true
}

// The catalog is grouped once, so that a small selection is quick to word in a large catalog.
pub type Selector { pub readonly catalog: read Catalog, groupings: List<Grouping> }

pub fn Selector.new(catalog: Catalog) -> Selector {
  elevators = catalog.elevators.keys()
  groupings = shorter_choices.map(options => {
    Grouping { options, groups: elevators.group_by(elevator => reduced(elevator, options)) }
  })

  Selector { catalog, groupings }
}

// Returns none if every elevator is selected.
pub fn Selector.condition_for(self, selected: Set<Configuration>) -> Condition? {
  if selected.has_all(@catalog.elevators) { return none }

  for grouping in @groupings {
    if grouping.tells_apart(selected) { return condition_on(grouping.options, selected) }
  }

  condition_on([:drive, :door, :controller], selected)
}

// Elevators share a clause if they differ only in the last of the options.
fn condition_on(options: [Option], selected: Set<Configuration>) -> Condition {
  leading = options[..options.size - 1]
  last = options[options.size - 1]
  var merged = Map<Configuration, Set<Text>>()
  for elevator in selected {
    merged.get_or_insert(reduced(elevator, leading), Set()).add(elevator.type_of(last))
  }

  Condition.of(merged.map((common, types) => {
    fixed = leading.map(option => Requirement { option, types: [common.type_of(option)] })
    Clause { requirements: fixed + [Requirement { option: last, types: types.keys().sorted() }] }
  }))
}
