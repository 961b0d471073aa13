import ./samples { flaws_in, hydraulic, problems_for, traction }

fn alternative(condition: Str) -> Text {
  "<para role='wide choice:pit' condition='{condition}'/>\n"
}

test "alternatives have to leave exactly one" {
  exact = alternative("drive=traction") + alternative("drive=hydraulic")
  expect problems_for(traction, exact).is_empty() and problems_for(hydraulic, exact).is_empty()

  overlapping =
    alternative("door=side") + alternative("door=manual") + alternative("drive=hydraulic")
  expect problems_for(traction, overlapping) == ["1: choice:pit leaves no alternative"]
  expect problems_for(hydraulic, overlapping)
    == ["1: choice:pit leaves 2 alternatives, on lines 1, 3"]
}

test "no choice is needed in a passage that's cut" {
  body = "<section condition='door=side'>{alternative("door=a")}{alternative("door=b")}</section>"
  expect problems_for(traction, body).is_empty()
  expect problems_for(hydraulic, body) == ["1: choice:pit leaves no alternative"]
}

test "a name can be used again under another parent" {
  section = "<section>{alternative("door=center")}{alternative("door=side")}</section>"
  expect problems_for(traction, section.repeat(2)).is_empty()
}

test "an alternative needs another beside it" {
  expect flaws_in("{alternative("door=center")}<section>{alternative("door=side")}</section>") == [
    "1: para is the only choice:pit among its siblings",
    "2: para is the only choice:pit among its siblings",
  ]
}

test "stepalternatives are checked if any of them is tagged" {
  tagged =
    "<stepalternatives><step>A</step>\n<step condition='door=side'>B</step></stepalternatives>"
  expect problems_for(traction, tagged).is_empty()
  expect problems_for(hydraulic, tagged)
    == ["1: stepalternatives leaves 2 alternatives, on lines 1, 2"]
  expect problems_for(hydraulic, tagged.replace("condition", "role")).is_empty()
}

// The first is chosen for a traction elevator.
fn choice_of(name: Str, inside: Str) -> Text {
  first = "<{name} role='choice:a' condition='drive=traction'>{inside}</{name}>"
  "{first}<{name} role='choice:a' condition='drive=hydraulic'/>"
}

const for_side_doors = "<phrase condition='door=side'>Slide it.</phrase>"

test "the chosen alternative can't be left with nothing to say" {
  name = each("phrase", "section", "note", "entry", "step", "warning")
  left = each("", ".", "<title>Doors</title>")
  expect problems_for(traction, choice_of(name, left + for_side_doors))
    == ["1: {name} is kept, but all that it says is cut"]
}

test "but it may be shortened, or be empty in the master" {
  inside = each("", " ", "Open it.{for_side_doors}", "<graphic fileref='a.png'/>{for_side_doors}")
  expect problems_for(each(traction, hydraulic), choice_of("phrase", inside)).is_empty()
  expect problems_for(traction, "<phrase role='wide'>{for_side_doors}</phrase>").is_empty()
}
