import unicode

fn holds(written: Str) -> Bool {
  Condition.parse(written)
    .holds(Configuration { drive: "traction", door: "center", controller: "relay" })
}

test "each option is compared with its own type, exactly" {
  expect holds("drive=traction") and holds("door=center") and holds("controller=relay")
  expect not holds("drive=center") and not holds("door=relay") and not holds("controller=traction")
  expect not holds("drive=Traction") and not holds("drive=tract")
}

test "a comma offers several types" {
  expect holds("drive=gearless,traction") and holds(" drive = traction , gearless ")
  expect not holds("drive=gearless,hydraulic")
}

test "'and' needs both sides, and ';' either" {
  expect holds("drive=traction and door=center") and not holds("drive=traction and door=side")
  expect holds("drive=hydraulic; door=center") and not holds("drive=hydraulic; door=side")
  expect holds("drive=hydraulic and door=side; controller=relay")
  expect holds("controller=relay; drive=hydraulic and door=side")
}

test "a condition that could be misread is refused" {
  expect holds("") fails BadCondition { reason: `expected OPTION=TYPE, but found ""` }
  expect holds("drive=a;b") fails BadCondition { reason: `expected OPTION=TYPE, but found "b"` }
  expect holds("doors=a") fails BadCondition { reason: `"doors" isn't drive, door or controller` }
  expect holds("door!=a") fails BadCondition { reason: `"door!" isn't drive, door or controller` }
  expect holds("door=a,") fails BadCondition { reason: `"" isn't the name of a type` }
  expect holds("door=a or b") fails BadCondition { reason: `"a or b" isn't the name of a type` }
  expect holds("door=a|b") fails BadCondition { reason: `"a|b" isn't the name of a type` }
  expect holds("door=a and door=b") fails BadCondition {
    reason: `"and" joins two tests of the door`,
  }
}

test "a character that can't be seen doesn't make a type into another" {
  expect holds("drive=gearless,\u{a0}traction") and holds("drive=traction\u{a0},gearless")
  expect holds("drive=gearless,trac\u{ad}tion") fails BadCondition { .. }
}

// These are all of Unicode's spaces and invisible marks.
test "a condition with an unseen character anywhere means what it looks like, or is refused" {
  visible = "drive=gearless,traction and door=side,center"
  for property in ["White_Space", "Default_Ignorable_Code_Point"] {
    ranges = unicode.property_ranges(property) else panic("Unicode has this property")
    for range in ranges.chunks(2) {
      for code in range[0]..=range[1] {
        unseen = Char.of(u32(code)) else continue
        for at in 0..=visible.size {
          condition = Condition.parse("{visible[..at]}{unseen}{visible[at..]}") catch _ { continue }
          expect condition.clauses == Condition.parse(visible).clauses
        }
      }
    }
  }
}

// The names have "and" in them, or an option's name.
type Word = sand | android | door
type Words = List<Word> where it.size > 0
type Tests = List<(Option, Words)> where it.size > 0
type Alternatives = List<Tests> where it.size > 0

test "any condition reads back as it was written" (alternatives: Alternatives, is_spaced: Bool) {
  gap = if is_spaced { " " } else { "" }
  var clauses = List<Clause>()
  for tests in alternatives {
    var requirements = List<Requirement>()
    for (option, words) in tests {
      if requirements.any(earlier => earlier.option == option) { continue }
      requirements.push(Requirement { option, types: words.map(word => Text(word.name)) })
    }

    clauses.push(Clause { requirements })
  }

  written = clauses
    .map(clause => {
      clause.requirements
        .map(each => "{gap}{each.option.name}{gap}={gap}{each.types.join("{gap},{gap}")}{gap}")
        .join(" and ")
    })
    .join(";")
  expect Condition.parse(written) == Condition { written, clauses }
}
