import ./conditions { Configuration }
import ./master { Master }
import ./samples { hydraulic, problems_for, traction }

// It's emptied for a traction elevator.
fn oil_section(heading: Str, attributes: Str = "") -> Text {
  "<section id='oil' {attributes}>{heading}<para condition='drive=hydraulic'>Oil</para></section>"
}

test "a reference to a passage that's cut is a problem" {
  body =
    "<xref linkend='valve'/>\n<section condition='drive=hydraulic'><figure id='valve'/></section>"
  expect problems_for(hydraulic, body).is_empty()
  expect problems_for(traction, body)
    == [`1: xref points to figure "valve" on line 2, which is cut`]
}

test "a reference may be cut along with its target" {
  body =
    "<xref linkend='valve' condition='drive=hydraulic'/><figure id='valve' condition='door=side'/>"
  expect problems_for(traction, body).is_empty()
}

test "a master for another kind of elevator gives no manual" {
  master = Master.parse("<book condition='drive=hydraulic'>Oil</book>")
  expect find_problems(Cut.new(master, traction)) == [:nothing_kept]
}

test "a type that no condition names is taken for a mistake" {
  misspelled = Configuration { ..hydraulic, drive: "Hydraulic" }
  expect problems_for(misspelled, "")
    == [`1: no condition names the drive type "Hydraulic", only hydraulic, traction`]
}

test "any type will do for an option that the master never asks about" {
  expect problems_for(Configuration { ..hydraulic, controller: "new" }, "").is_empty()
}

test "a reference to an emptied section, or into its heading, is a problem" {
  (id, name) = each(("oil", "section"), ("name", "title"))
  body = "<xref linkend='{id}'/>\n{oil_section("<title id='name'>Oil</title>")}"
  expect problems_for(hydraulic, body).is_empty()
  expect problems_for(traction, body)
    == ["1: xref points to {name} \"{id}\" on line 2, which is cut"]
}

test "a reference to an emptied section may be cut, or be left out with its heading" {
  section = oil_section("<indexterm zone='oil'><primary>oil</primary></indexterm>")
  expect problems_for(traction, "<xref linkend='oil' condition='door=side'/>{section}").is_empty()
}

test "a citation can't lose its entry with an emptied section's heading" {
  entry = "<biblioentry><abbrev>EN 81</abbrev></biblioentry>"
  body = "<citation>EN 81</citation>\n{oil_section("<info>{entry}</info>")}"
  expect problems_for(traction, body)
    == ["1: citation points to biblioentry on line 2, which is cut"]
  expect problems_for(traction, body + entry).is_empty()
}

test "a step can't lose its warning, or its part of one, with an emptied section's heading" {
  step = "<step id='drain'>Drain.</step>\n"
  link = "<xref linkend='drain'/>"
  expect problems_for(traction, step + oil_section("<info><warning>Hot {link}</warning></info>"))
    == [`1: step "drain" is kept, but warning on line 2 is cut`]
  expect problems_for(
    traction,
    "{step}<warning>Hot {oil_section("<title>{link}</title>")}</warning>",
  ) == [`1: step "drain" is kept, but its part of warning on line 2 is cut`]
}

test "a step or a warning can't lose its last words with an emptied section" {
  name = each("step", "warning")
  heading = each("", "<subtitle>Oil</subtitle>")
  expect problems_for(traction, "<{name}>{oil_section(heading)}</{name}>")
    == ["1: {name} is kept, but all that it says is cut"]
}

test "a chosen alternative can't be left out, even with the section around it" {
  content = each(
    "<para condition='door=side'>Ropes</para>",
    "<subtitle>Ropes</subtitle><para condition='door=side'>Ropes</para>",
    "<note condition='door=side'>Ropes</note>",
  )

  chosen = "<section role='choice:a' condition='drive=traction'>{content}</section>"
  other = "<section role='choice:a' condition='drive=hydraulic'>Oil</section>"
  expect problems_for(traction, "<chapter>{each("", "Machine")}\n{chosen}{other}</chapter>")
    == ["2: section is kept, but all that it says is cut"]
}

test "an emptied section may have alternative titles" {
  titles = "<title role='choice:a' condition='door=side'>A</title><title role='choice:a' condition='door=center'>B</title>"
  expect problems_for(traction, oil_section(titles)).is_empty()
}

test "leaving out a section hides none of its faults" {
  wording = "<para role='choice:a' condition='door=side'>Oil</para>"
  expect problems_for(traction, "<section>{wording}{wording}</section>")
    == ["1: choice:a leaves no alternative"]
  expect problems_for(traction, "<para role='choice:a'/>{oil_section("", "role='choice:a'")}")
    .has("1: choice:a leaves 2 alternatives, on lines 1, 1")
  expect problems_for(
    traction,
    "<para id='a' condition='door=side'/>{oil_section("<indexterm zone='a'/>")}",
  ) == [`1: indexterm points to para "a" on line 1, which is cut`]
}

test "what leaving out strands is given beside the other problems, each once" {
  body = "<xref linkend='a'/><para id='a' condition='door=side'/>\n<xref linkend='oil'/>"
  expect problems_for(traction, body + oil_section("")) == [
    `1: xref points to para "a" on line 1, which is cut`,
    `2: xref points to section "oil" on line 2, which is cut`,
  ]
}
