// Words a selection of the catalog's elevators as a condition.
import ./catalog { Catalog }
import ./conditions { Clause, Condition, Configuration, Option, Requirement, meets }

// In order of preference. If none of these will do, a condition needs all three options.
const shorter_choices: List<List<Option>> = [
  [:drive],
  [:door],
  [:controller],
  [:drive, :door],
  [:drive, :controller],
  [:door, :controller],
]

spec fn agree(first: Configuration, second: Configuration, options: [Option]) -> Bool {
  every option in options { first.type_of(option) == second.type_of(option) }
}

// Blanks the types of the other options.
fn reduced(elevator: Configuration, options: [Option]) -> Configuration {
  Configuration {
    drive: if options.has(:drive) { elevator.drive } else { "" },
    door: if options.has(:door) { elevator.door } else { "" },
    controller: if options.has(:controller) { elevator.controller } else { "" },
  }
}

// The catalog's elevators, by their types for just these options.
type Grouping { options: List<Option>, groups: Map<Configuration, List<Configuration>> }

fn Grouping.tells_apart(self, selected: Set<Configuration>) -> Bool {
  claim if result {
    every elevator in selected {
      @groups.get(reduced(elevator, @options)) is some(group)
        and every alike in group { selected.has(alike) }
    }
  }

  var seen = Set<Configuration>()
  for elevator in selected {
    invariant every key in seen {
      @groups.get(key) is some(group) and every alike in group { selected.has(alike) }
    }

    key = reduced(elevator, @options)
    if seen.add(key) and not @groups[key].all(alike => selected.has(alike)) { return false }
  }

  true
}

// The catalog is grouped once, so that a small selection is quick to word in a large catalog.
pub type Selector { pub readonly catalog: read Catalog, groupings: List<Grouping> }
  claim every grouping in @groupings {
    every elevator in @catalog.elevators {
      grouping.groups.get(reduced(elevator, grouping.options)) is some(group)
        and group.has(elevator)
    }
  }

pub fn Selector.new(catalog: Catalog) -> Selector {
  claim identical(result.catalog, catalog)

  elevators = catalog.elevators.keys()
  groupings = shorter_choices.map(options => {
    Grouping { options, groups: elevators.group_by(elevator => reduced(elevator, options)) }
  })

  Selector { catalog, groupings }
}

// Returns none if every elevator is selected.
pub fn Selector.condition_for(self, selected: Set<Configuration>) -> Condition? {
  claim every elevator in @catalog.elevators {
    (if result is some(condition) { meets(elevator, condition) }) == selected.has(elevator)
  }

  if selected.has_all(@catalog.elevators) { return none }

  for grouping in @groupings {
    if grouping.tells_apart(selected) { return condition_on(grouping.options, selected) }
  }

  condition_on([:drive, :door, :controller], selected)
}

// Elevators share a clause if they differ only in the last of the options.
fn condition_on(options: [Option], selected: Set<Configuration>) -> Condition {
  claim every elevator: Configuration {
    meets(elevator, result) == any other in selected { agree(elevator, other, options) }
  }

  leading = options[..options.size - 1]
  last = options[options.size - 1]
  var merged = Map<Configuration, Set<Text>>()
  for elevator in selected {
    invariant every common: Configuration, name: Text {
      (merged.get(common) is some(types) and types.has(name)) == any done in selected {
        not _rest.has(done) and reduced(done, leading) == common and done.type_of(last) == name
      }
    }

    merged.get_or_insert(reduced(elevator, leading), Set()).add(elevator.type_of(last))
  }

  var clauses = List<Clause>()
  for common, types in merged {
    invariant every elevator: Configuration {
      (any clause in clauses { meets_clause(elevator, clause) }) == any done, names in merged {
        not _rest.has(done) and agree(elevator, done, leading) and names.has(elevator.type_of(last))
      }
    }

    clauses.push(clause_for(common, leading, last, types))
  }

  prove every first: Configuration, second: Configuration {
    agree(first, second, options)
      == (agree(first, reduced(second, leading), leading)
        and first.type_of(last) == second.type_of(last))
  }

  prove every other in selected {
    merged.get(reduced(other, leading)) is some(types) and types.has(other.type_of(last))
  }

  prove every elevator: Configuration {
    every other in selected {
      if agree(elevator, other, options) {
        any clause in clauses { meets_clause(elevator, clause) }
      }
    }
  }

  Condition.of(clauses)
}

spec fn meets_clause(elevator: Configuration, clause: Clause) -> Bool {
  every requirement in clause.requirements {
    requirement.types.has(elevator.type_of(requirement.option))
  }
}

fn clause_for(common: Configuration, leading: [Option], last: Option, types: Set<Text>) -> Clause {
  claim every elevator: Configuration {
    meets_clause(elevator, result)
      == (agree(elevator, common, leading) and types.has(elevator.type_of(last)))
  }

  fixed = leading.map(option => Requirement { option, types: [common.type_of(option)] })
  Clause { requirements: fixed + [Requirement { option: last, types: types.keys().sorted() }] }
}
