import ./samples { body_for, hydraulic, master_of, traction }

// The step "test" is 2.a in the master, and 1.a for a traction elevator.
fn reference_for_traction(reference: Str) -> Text {
  steps = "<step condition='door=side'/><step><substeps><step id='test'/></substeps></step>"
  body_for(traction, "{reference}<para id='title'/>{steps}").cut_text("<para id").0
}

test "a reference to a step prints the step's new number" {
  name = each("xref", "link")
  expect reference_for_traction("<{name} linkend='test' condition='door=center'/>")
    == `<link linkend="test">Step 1.a</link>`
}

test "an xref with a style of its own is left to the stylesheet, but a link isn't" {
  page = `linkend="test" xrefstyle="select: page"`
  expect reference_for_traction("<xref {page}/>") == "<xref {page}/>"
  expect reference_for_traction("<link {page}>step 2.a</link>") == "<link {page}>step 1.a</link>"
}

test "a number that's typed in a link to a step is updated" {
  (typed, printed) = each(
    ("step 2.a", "step 1.a"),
    ("(Step\u{a0}7b.)", "(Step\u{a0}1.a.)"),
    ("see Step\u{a0}2.a.", "see Step\u{a0}1.a."),
    ("step 2.a of the test", "step 1.a of the test"),
    ("step 2.a, Fit a new O-ring", "step 1.a, Fit a new O-ring"),
    ("2.a", "1.a"),
    ("step 3.b.iv.C.XI", "step 1.a"),
  )

  expect reference_for_traction("<link linkend='test'>{typed}</link>")
    == "<link linkend=\"test\">{printed}</link>"
}

test "a link stays as it's typed if its number may not be its step's, or it leads elsewhere" {
  reference = each(
    `<link linkend="test">the 24 V check</link>`,
    `<link linkend="test">40</link>`,
    "<link linkend=\"test\">see Step\u{a0}7b.</link>",
    `<link linkend="test">step 2 of the test</link>`,
    `<link linkend="test">step 2, Fit a new O-ring</link>`,
    `<link linkend="test">the 2.a V check</link>`,
    `<link linkend="test">step 2 (a)</link>`,
    `<link linkend="test">step 2.a–c</link>`,
    `<link linkend="test">step 24 V</link>`,
    `<link linkend="test">step 2.Then stop</link>`,
    `<link linkend="test">this step 2nd</link>`,
    `<link linkend="test">step 2 or step 3</link>`,
    `<link linkend="test">step 2 <b/>or step 3</link>`,
    `<link linkend="title">step 2</link>`,
    `<xref linkend="test" endterm="title"/>`,
    `<xref linkend="title"/>`,
    `<xref linkend="title" annotations="test"/>`,
  )

  expect reference_for_traction(reference) == reference
}

// The step is 2.b.iii in the master, and 1.a.ii for a traction elevator.
test "however a link spells its step's number, it's put right or it's reported" {
  parts = each(["2", "b", "iii"][..], ["b", "iii"][..], ["iii"][..])
  (open, close) = each((".", ""), (" ", ""), ("-", ""), (", ", ""), ("(", ")"), (" (", ")"))
  (before, after) = each(("", ""), ("step ", ""), ("see Step\u{a0}", " above"), ("(substep ", ")"))
  typed = parts[0] + parts[1..].map(part => "{open}{part}{close}").join("")

  cut = "<step condition='door=side'/>"
  steps = "{cut}<step><substeps>{cut}<step><substeps>{cut}<step/><step id='test'/></substeps></step></substeps></step>"
  body = "<link linkend='test'>{before}{typed}{after}</link>{steps}"
  is_right = body_for(traction, body).starts_with("<link linkend=\"test\">{before}1.a.ii{after}<")
  expect is_right == master_of(body).fixed_numbers.is_empty()
}

// What a link can have around its number.
table Filler   | text: Str     | is_other_word: Bool {
  step         | " step "      | false
  capitalized  | " STEP\u{a0}" | false
  bracket      | " ("          | false
  punctuation  | "). – "       | false
  compound     | " two-step "  | true
  plural       | " steps "     | true
  unit         | " times"      | true
  accented     | " éstep "     | true
  other_script | " 回"         | true
}

type Fillers = List<Filler> where it.size <= 3

// The step is 2 in the master and for a hydraulic elevator, and 1 for a traction elevator.
test "among other words, only the step's own number changes, and any other is reported" (
  before: Fillers,
  after: Fillers,
) {
  start = before.map(filler => filler.text).join("") + each("", " step ")
  end = after.map(filler => filler.text).join("")
  number = each("2", "3", "24V", "2x", "2.a", "2.5")
  link = "<link linkend=\"a\">{start}{number}{end}</link>"
  body = "{link}<step condition='door=side'/><step id='a'/>"

  is_reported = master_of(body).fixed_numbers.any(remark => remark.message.contains(" {number} "))
  is_doubtful = number != "2" and (before + after).any(filler => filler.is_other_word)
  if is_doubtful or start.ends_with(" step ") { expect is_reported == is_doubtful }

  for (configuration, label) in [(hydraulic, "2"), (traction, "1")] {
    printed = if is_reported { link } else { link.replace(number, label) }
    expect body_for(configuration, body).starts_with(printed)
  }
}

test "a lone letter doesn't stop the number of a step without substeps from being updated" {
  steps = "<step condition='door=side'/><step id='a'/>"
  expect body_for(traction, "<link linkend='a'>step 2 a second time</link>{steps}")
    .starts_with(`<link linkend="a">step 1 a second time</link>`)
}

// The step is 2 in the master, and 1 for a traction elevator. Its neighbors have substeps.
test "before a letter, a number is updated just when that can't be a substep's, or else reported" {
  substeps = "<substeps><step/></substeps>"
  (inside, has_substeps) = each(
    ("", false),
    ("<stepalternatives><step/></stepalternatives>", false),
    ("<procedure><step>{substeps}</step></procedure>", false),
    ("<para/>{substeps}", true),
    ("<substeps condition='door=side'><step/></substeps>", true),
    ("<stepalternatives><step/><step>{substeps}</step></stepalternatives>", true),
  )

  number = each("2", "3", "24")
  (gap, is_space) = each((" ", true), ("\u{a0}", true), ("\n ", true), (" (", false), ("-", false))
  (rest, is_lone) =
    each(("a second time", true), ("b", true), ("V.", true), ("ii", false), ("b.i", false))

  steps = "<step condition='door=side'>{substeps}</step><step id='a'>{inside}</step><step>{substeps}</step>"
  body = "<link linkend='a'>step {number}{gap}{rest}</link>{steps}"
  is_updated = number == "2" and is_space and is_lone and not has_substeps
  printed = if is_updated { "1" } else { number }
  expect body_for(traction, body).starts_with("<link linkend=\"a\">step {printed}{gap}{rest}<")
  expect master_of(body).fixed_numbers.any(remark => remark.message.contains(number))
    == not is_updated
}

test "a reference prints the number of the step that it leads to, and not another that it names" {
  body = `<xref linkend="a" annotations="b"/><step id="a"/><step id="b"/>`
  expect body_for(traction, body).starts_with(`<link linkend="a" annotations="b">Step 1</link>`)
}

test "a reference keeps its namespace's prefix" {
  namespace = `xmlns:d="http://docbook.org/ns/docbook"`
  expect reference_for_traction("<d:xref {namespace} linkend='test'/>")
    == "<d:link {namespace} linkend=\"test\">Step 1.a</d:link>"
}

test "any text in a link can be searched for its step's number" (text: Text) {
  _ = step_number_in(text, "1", each(false, true))
}
