// An elevator's configuration, and the conditions on it that passages are tagged with.
import unicode

pub type Option = drive | door | controller

pub data Configuration { drive: Text, door: Text, controller: Text }

pub fn Configuration.type_of(self, option: Option) -> Str {
  match option {
    :drive => @drive
    :door => @door
    :controller => @controller
  }
}

// Written as "drive=traction,gearless".
pub data Requirement { option: Option, types: List<Text> }

// Requirements joined by "and".
pub data Clause { requirements: List<Requirement> }

// Clauses joined by ";", which means "or" in all of DocBook's profiling attributes.
pub data Condition { written: Text, clauses: List<Clause> }

pub data BadCondition { reason: Text }

pub spec fn meets(configuration: Configuration, condition: Condition) -> Bool {
  any clause in condition.clauses {
    every requirement in clause.requirements {
      match requirement.option {
        :drive => requirement.types.has(configuration.drive)
        :door => requirement.types.has(configuration.door)
        :controller => requirement.types.has(configuration.controller)
      }
    }
  }
}

pub fn Condition.holds(self, configuration: Configuration) -> Bool {
  claim result == meets(configuration, self)

  @clauses.any(clause => clause.requirements.all(requirement => {
    requirement.types.has(configuration.type_of(requirement.option))
  }))
}

pub spec fn Condition.names(self, option: Option, name: Str) -> Bool {
  any clause in @clauses {
    any requirement in clause.requirements {
      requirement.option == option and requirement.types.has(name)
    }
  }
}

pub fn Condition.types_of(self, option: Option) -> List<Text> {
  claim every name: Text { result.has(name) == @names(option, name) }

  var types = List<Text>()
  for clause in @clauses {
    for requirement in clause.requirements {
      if requirement.option == option { types.extend(requirement.types) }
    }
  }

  types
}

// Writes the clauses out, sorted by their text.
pub fn Condition.of(unsorted: [Clause]) -> Condition {
  claim every clause: Clause { result.clauses.has(clause) == unsorted.has(clause) }

  clauses = unsorted.sorted_by(clause => clause.written())
  Condition { written: clauses.map(clause => clause.written()).join("; "), clauses }
}

fn Clause.written(self) -> Text {
  @requirements.map(each => "{each.option.name}={each.types.join(",")}").join(" and ")
}

pub fn Condition.parse(written: Str) -> Condition {
  var clauses = List<Clause>()
  for clause in written.split(';') {
    var requirements = List<Requirement>()
    for part in clause.split_text(" and ") {
      requirement = parse_requirement(part.trim())
      if requirements.any(earlier => earlier.option == requirement.option) {
        fail BadCondition { reason: "\"and\" joins two tests of the {requirement.option.name}" }
      }

      requirements.push(requirement)
    }

    clauses.push(Clause { requirements })
  }

  Condition { written, clauses }
}

fn parse_requirement(text: Str) -> Requirement {
  (name, some(listed)) = text.cut('=')
    else fail BadCondition { reason: "expected OPTION=TYPE, but found \"{text}\"" }
  option = Option.from_name(name.trim())
    else fail BadCondition { reason: "\"{name.trim()}\" isn't drive, door or controller" }

  Requirement { option, types: parse_types(listed) }
}

pub fn parse_types(listed: Str) -> List<Text> {
  var types = List<Text>()
  for part in listed.split(',') {
    type_name = unicode.trim(part)
    if not is_type_name(type_name) {
      fail BadCondition { reason: "\"{type_name}\" isn't the name of a type" }
    }

    types.push(type_name)
  }

  types
}

// These would end a clause, or be part of an operator that conditions don't have, as in "a|b".
const not_in_type_names = ascii_set(";=|&!()*'\"")

// With a character that can't be seen, a name would look right but match no order.
fn is_type_name(text: Str) -> Bool {
  not text.is_empty()
    and text.find_in(not_in_type_names) is none
    and not text.chars.any(c => c.is_space() or unicode.is_default_ignorable(c))
}
