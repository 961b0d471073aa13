import ./master { Master }
import ./samples { hydraulic, problems_for, traction }

test "a reference to a passage that's cut is a problem" {
  body =
    "<xref linkend='valve'/>\n<section condition='drive=hydraulic'><figure id='valve'/></section>"
  expect problems_for(hydraulic, body).is_empty()
  expect problems_for(traction, body)
    == [`1: xref points to figure "valve" on line 2, which is cut`]
}

test "a reference may be cut along with its target" {
  body =
    "<xref linkend='valve' condition='drive=hydraulic'/><figure id='valve' condition='door=side'/>"
  expect problems_for(traction, body).is_empty()
}

test "a master for another kind of elevator gives no manual" {
  master = Master.parse("<book condition='drive=hydraulic'>Oil</book>")
  expect find_problems(Cut.new(master, traction)) == [:nothing_kept]
}

const lost = `1: step "drain" is kept, but warning "oil" on line 2 is cut`

test "a step can't lose a warning that's inside it" {
  name = each("warning", "caution", "danger")
  body =
    "<step id='drain'>Drain.\n<{name} id='oil' condition='drive=hydraulic'>Hot oil</{name}></step>"
  expect problems_for(hydraulic, body).is_empty()
  expect problems_for(traction, body) == [lost.replace("warning", name)]
}

test "a step can't lose a warning that refers to it" {
  target = each("drain", "part-of-drain")
  body = """
    <step id='drain'><para id='part-of-drain'>Drain.</para></step>
    <section condition='drive=hydraulic'><warning id='oil'><para>Before <xref linkend='{target}'/></para></warning></section>
    """
  expect problems_for(hydraulic, body).is_empty()
  expect problems_for(traction, body) == [lost]
}

test "a step can't lose a warning that it refers to, even if the reference goes too" {
  target = each("oil", "part-of-oil")
  body = """
    <step id='drain'>Drain. <xref linkend='{target}' condition='drive=hydraulic'/></step>
    <warning id='oil' condition='drive=hydraulic'><para id='part-of-oil'>Hot oil</para></warning>
    """
  expect problems_for(hydraulic, body).is_empty()
  expect problems_for(traction, body) == [lost]
}

test "one of a step's warnings doesn't make up for another" {
  body = "<step id='drain'>Drain.<warning>Power</warning>\n<warning id='oil' condition='door=side'>Oil</warning></step>"
  expect problems_for(traction, body) == [lost]
}

test "a warning may be cut with its step, or if it has none" {
  body = each(
    "<step>Isolate.<substeps><step>Lock.</step><step condition='door=side'>Drain.<warning>Oil</warning></step></substeps></step>",
    "<procedure><warning condition='door=side'>Oil</warning><step>Isolate.</step></procedure>",
    "<step>Isolate.<note condition='door=side'>Oil</note></step>",
  )

  expect problems_for(traction, body).is_empty()
}
