import ./conditions { Configuration }
import ./master { Master }
import ./samples { hydraulic, lines_of, master_of, problems_for, traction }

test "a reference to a passage that's cut is a problem" {
  body =
    "<xref linkend='valve'/>\n<section condition='drive=hydraulic'><figure id='valve'/></section>"
  expect problems_for(hydraulic, body).is_empty()
  expect problems_for(traction, body)
    == [`1: xref points to figure "valve" on line 2, which is cut`]
}

test "a reference may be cut along with its target" {
  body =
    "<xref linkend='valve' condition='drive=hydraulic'/><figure id='valve' condition='door=side'/>"
  expect problems_for(traction, body).is_empty()
}

test "a master for another kind of elevator gives no manual" {
  master = Master.parse("<book condition='drive=hydraulic'>Oil</book>")
  expect find_problems(Cut.new(master, traction)) == [:nothing_kept]
}

const lost = `1: step "drain" is kept, but warning "oil" on line 2 is cut`

test "a step can't lose a warning that's inside it" {
  name = each("warning", "caution", "danger")
  body =
    "<step id='drain'>Drain.\n<{name} id='oil' condition='drive=hydraulic'>Hot oil</{name}></step>"
  expect problems_for(hydraulic, body).is_empty()
  expect problems_for(traction, body) == [lost.replace("warning", name)]
}

test "a step can't lose a warning that refers to it" {
  target = each("drain", "part-of-drain")
  body = """
    <step id='drain'><para id='part-of-drain'>Drain.</para></step>
    <section condition='drive=hydraulic'><warning id='oil'><para>Before <xref linkend='{target}'/></para></warning></section>
    """
  expect problems_for(hydraulic, body).is_empty()
  expect problems_for(traction, body) == [lost]
}

test "a step can't lose a warning that it refers to, even if the reference goes too" {
  target = each("oil", "part-of-oil")
  body = """
    <step id='drain'>Drain. <xref linkend='{target}' condition='drive=hydraulic'/></step>
    <warning id='oil' condition='drive=hydraulic'><para id='part-of-oil'>Hot oil</para></warning>
    """
  expect problems_for(hydraulic, body).is_empty()
  expect problems_for(traction, body) == [lost]
}

test "a step can't lose its own part of a warning that's otherwise kept" {
  (in_step, in_warning) = each(
    ("", "Before <xref linkend='drain'/>"),
    ("<xref linkend='part-of-oil' condition='drive=hydraulic'/>", ""),
  )

  body = """
    <step id='drain'>Drain.{in_step}</step>
    <warning id='oil'>Wear gloves.<para id='part-of-oil' condition='drive=hydraulic'>Hot oil {in_warning}</para></warning>
    """
  expect problems_for(hydraulic, body).is_empty()
  expect problems_for(traction, body)
    == [`1: step "drain" is kept, but its part of warning "oil" on line 2 is cut`]
}

test "a warning can address one step in different words for different elevators" {
  body = """
    <step id='stop'>Stop.</step>
    <warning>
      <para condition='drive=hydraulic'>The car can sink in <xref linkend='stop'/></para>
      <para condition='drive=traction'>The car can rise in <xref linkend='stop'/></para>
    </warning>
    """
  expect problems_for(each(traction, hydraulic), body).is_empty()
}

test "one of a step's warnings doesn't make up for another" {
  body = "<step id='drain'>Drain.<warning>Power</warning>\n<warning id='oil' condition='door=side'>Oil</warning></step>"
  expect problems_for(traction, body) == [lost]
}

test "a warning may be cut with its step, or if it has none" {
  body = each(
    "<step>Isolate.<substeps><step>Lock.</step><step condition='door=side'>Drain.<warning>Oil</warning></step></substeps></step>",
    "<section><warning condition='door=side'>Oil</warning><step>Isolate.</step></section>",
    "<step>Isolate.<note condition='door=side'>Oil</note></step>",
  )

  expect problems_for(traction, body).is_empty()
}

test "a warning can't be left with only its title" {
  body = "<warning id='oil'><title>Danger</title> <para> <phrase condition='door=side'>Oil</phrase> </para></warning>"
  expect problems_for(hydraulic, body).is_empty()
  expect problems_for(traction, body) == [`1: warning "oil" is kept, but all that it says is cut`]
}

test "a warning can't be left without words of its own" {
  left = each(
    ".",
    "<mediaobject><imagedata fileref='hazard.png'/><textobject>Hazard sign</textobject></mediaobject>",
    "<inlinemediaobject><alt>Hazard sign</alt><imagedata fileref='hazard.png'/></inlinemediaobject>",
    "(<xref linkend='drain'/>)",
    "<link linkend='drain'>step 1</link>",
  )

  body = "<warning id='oil'><phrase condition='door=side'>Hot oil</phrase>{left}</warning><step id='drain'/>"
  expect problems_for(hydraulic, body).is_empty()
  expect problems_for(traction, body) == [`1: warning "oil" is kept, but all that it says is cut`]
}

test "a warning that never had words needs only its picture or its reference" {
  content = each("<imagedata fileref='hazard.png'", "<xref linkend='a'")
  expect problems_for(traction, "<para id='a'/><warning>{content}/></warning>").is_empty()
  expect problems_for(
    traction,
    "<para id='a'/><warning>{content} condition='door=side'/></warning>",
  ) == ["1: warning is kept, but all that it says is cut"]
}

test "words in any script will do" {
  body =
    "<warning>{each("Öl", "高温", "масло", "400")}<para condition='door=side'>Oil</para></warning>"
  expect problems_for(traction, body).is_empty()
}

test "a step can't be left with nothing to do" {
  left = each(
    "",
    "<title>Drain</title>",
    "<titleabbrev>Drain</titleabbrev>",
    "<info>Revised</info>",
    "<indexterm>Oil</indexterm>",
    "<remark>Check this</remark>",
    "<tip>Use a tray</tip>",
    "<warning>Oil</warning>",
    "<note>Slowly</note>",
    "<important>Slowly</important>",
    "<?page?>",
    ".",
    "( – )。",
    "\u{a0}",
  )
  body = "<step>{left}<para condition='door=side'>Drain.</para></step>"
  expect problems_for(hydraulic, body).is_empty()
  expect problems_for(traction, body) == ["1: step is kept, but all that it says is cut"]
}

test "a reference or a picture is enough for a step" {
  left = each(
    "<xref linkend='a'/>",
    "<imagedata fileref='a.png'/>",
    "<graphic fileref='a.png'/>",
    "<inlinegraphic fileref='a.png'/>",
    "<videodata fileref='a.mp4'/>",
    "<svg xmlns='urn:svg'/>",
  )
  body = "<para id='a'/><step>{left}<para condition='door=side'>Drain.</para></step>"
  expect problems_for(traction, body).is_empty()
}

test "a list of steps can't be left with none" {
  name = each("procedure", "substeps")
  body = "<{name}><para>Do this:</para><step condition='door=side'>Drain.</step></{name}>"
  expect problems_for(hydraulic, body).is_empty()
  expect problems_for(traction, body) == ["1: {name} is kept, but has no step left to do"]
}

test "what's already empty in the master isn't the cut's fault" {
  expect problems_for(traction, "<procedure><step/></procedure><warning/>").is_empty()
}

test "a type that no condition names is taken for a mistake" {
  misspelled = Configuration { ..hydraulic, drive: "Hydraulic" }
  expect problems_for(misspelled, "")
    == [`1: no condition names the drive type "Hydraulic", only hydraulic, traction`]
}

test "any type will do for an option that the master never asks about" {
  expect problems_for(Configuration { ..hydraulic, controller: "new" }, "").is_empty()
}

test "a warning that outlives all its steps is pointed out, but isn't a problem" {
  body = "<warning id='oil'>Oil</warning><step condition='door=side'><xref linkend='oil'/></step>"
  master = master_of(body)
  expect problems_for(traction, body).is_empty()
  expect lines_of(spare_warnings(Cut.new(master, traction)))
    == [`1: warning "oil" is kept, but all its steps are cut`]

  shared = master_of("<step><xref linkend='oil'/></step>{body}<warning>Unlinked</warning>")
  expect spare_warnings(Cut.new(shared, traction)).is_empty()
}
