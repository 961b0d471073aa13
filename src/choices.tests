import ./samples { flaws_in, hydraulic, problems_for, traction }

fn alternative(condition: Str) -> Text {
  "<para role='wide choice:pit' condition='{condition}'/>\n"
}

test "alternatives have to leave exactly one" {
  exact = alternative("drive=traction") + alternative("drive=hydraulic")
  expect problems_for(traction, exact).is_empty() and problems_for(hydraulic, exact).is_empty()

  overlapping =
    alternative("door=side") + alternative("door=manual") + alternative("drive=hydraulic")
  expect problems_for(traction, overlapping) == ["1: choice:pit leaves no alternative"]
  expect problems_for(hydraulic, overlapping)
    == ["1: choice:pit leaves 2 alternatives, on lines 1, 3"]
}

test "no choice is needed in a passage that's cut" {
  body = "<section condition='door=side'>{alternative("door=a")}{alternative("door=b")}</section>"
  expect problems_for(traction, body).is_empty()
  expect problems_for(hydraulic, body) == ["1: choice:pit leaves no alternative"]
}

test "a choice's name can be used again under another parent" {
  section = "<section>{alternative("door=center")}{alternative("door=side")}</section>"
  expect problems_for(traction, section.repeat(2)).is_empty()
}

test "an alternative needs another beside it" {
  expect flaws_in("{alternative("door=center")}<section>{alternative("door=side")}</section>") == [
    "1: para is the only choice:pit among its siblings",
    "2: para is the only choice:pit among its siblings",
  ]
}

test "stepalternatives are checked if any of them is tagged" {
  tagged =
    "<stepalternatives><step>A</step>\n<step condition='door=side'>B</step></stepalternatives>"
  expect problems_for(traction, tagged).is_empty()
  expect problems_for(hydraulic, tagged)
    == ["1: stepalternatives leaves 2 alternatives, on lines 1, 2"]
  expect problems_for(hydraulic, tagged.replace("condition", "role")).is_empty()
}
