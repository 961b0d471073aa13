import ./samples { body_for, hydraulic, traction }

test "a passage that doesn't apply goes, and the text around it stays" {
  body =
    `<para>Check the <phrase role="x" condition="drive=hydraulic">oil and </phrase>brake.</para>`
  expect body_for(traction, body) == "<para>Check the brake.</para>"
  expect body_for(hydraulic, body)
    == `<para>Check the <phrase role="x">oil and </phrase>brake.</para>`
}

test "a passage appears only if all its enclosing conditions hold" {
  body = `<a/><b condition="drive=hydraulic"><c><d condition="controller=relay">x</d><e condition="door=center"/></c></b>`
  expect body_for(traction, body) == "<a/>"
  expect body_for(hydraulic, body) == "<a/><b><c><d>x</d></c></b>"
}

test "deep nesting is no trouble" {
  body = "{"<a>".repeat(20_000)}x{"</a>".repeat(20_000)}"
  expect body_for(traction, body) == body
}

test "each step is labeled with its new number" {
  body = `<step condition="door=side">Drain.</step><step xreflabel="Step 9">Test.</step>`
  expect body_for(traction, body) == `<step xreflabel="Step 1">Test.</step>`
  expect body_for(hydraulic, body)
    == `<step xreflabel="Step 1">Drain.</step><step xreflabel="Step 2">Test.</step>`
}

test "an emptied list or section goes with its heading, and the text around it stays" {
  name = each("itemizedlist", "section")
  inside = "<title>Oils</title> <?page?><para condition='drive=hydraulic'>ISO 46</para>"
  body = "<para>Bring <{name}>{inside}</{name}> your tools.</para>"
  expect body_for(traction, body) == "<para>Bring  your tools.</para>"
  expect body_for(hydraulic, body).contains("<title>Oils</title> <?page?><para>ISO 46</para>")
}

test "sections that are emptied in turn all go, however deep" {
  body = "{"<section>".repeat(20_000)}<para condition='door=side'/>{"</section>".repeat(20_000)}"
  expect body_for(traction, "a{body}b") == "ab"
}
