import ./checks { spare_warnings }
import ./cut { Cut }
import ./samples { hydraulic, lines_of, master_of, problems_for, traction }

const oil_warning = "<warning id='oil' condition='drive=hydraulic'>Hot oil</warning>"
const step_loses = `1: step "drain" is kept, but warning "oil" on line 2 is cut`
const procedure_loses = `1: procedure "p" is kept, but warning "oil" on line 1 is cut`

fn procedure(inside: Str = "") -> Text {
  "<procedure id='p'>{inside}<step>Lock.</step><step>Drain.</step></procedure>"
}

fn task(introduction: Str, work: Str) -> Text {
  "<task><taskprerequisites>{introduction}</taskprerequisites>{work}</task>"
}

fn oil_warning_about(id: Str) -> Text {
  oil_warning.replace("Hot oil", "Hot oil in <xref linkend='{id}'/>")
}

test "a step can't lose a warning that's inside it" {
  name = each("warning", "caution", "danger")
  body =
    "<step id='drain'>Drain.\n<{name} id='oil' condition='drive=hydraulic'>Hot oil</{name}></step>"
  expect problems_for(hydraulic, body).is_empty()
  expect problems_for(traction, body) == [step_loses.replace("warning", name)]
}

test "a step can't lose a warning that refers to it" {
  target = each("drain", "part-of-drain")
  body = """
    <step id='drain'><para id='part-of-drain'>Drain.</para></step>
    <section condition='drive=hydraulic'><warning id='oil'><para>Before <xref linkend='{target}'/></para></warning></section>
    """
  expect problems_for(hydraulic, body).is_empty()
  expect problems_for(traction, body) == [step_loses]
}

test "a step can't lose a warning that it refers to, even if the reference goes too" {
  target = each("oil", "part-of-oil")
  body = """
    <step id='drain'>Drain. <xref linkend='{target}' condition='drive=hydraulic'/></step>
    <warning id='oil' condition='drive=hydraulic'><para id='part-of-oil'>Hot oil</para></warning>
    """
  expect problems_for(hydraulic, body).is_empty()
  expect problems_for(traction, body) == [step_loses]
}

test "a step can't lose its own part of a warning that's otherwise kept" {
  (in_step, in_warning) = each(
    ("", "Before <xref linkend='drain'/>"),
    ("<xref linkend='part-of-oil' condition='drive=hydraulic'/>", ""),
  )

  body = """
    <step id='drain'>Drain.{in_step}</step>
    <warning id='oil'>Wear gloves.<para id='part-of-oil' condition='drive=hydraulic'>Hot oil {in_warning}</para></warning>
    """
  expect problems_for(hydraulic, body).is_empty()
  expect problems_for(traction, body)
    == [`1: step "drain" is kept, but its part of warning "oil" on line 2 is cut`]
}

test "a warning can address one step in different words for different elevators" {
  body = """
    <step id='stop'>Stop.</step>
    <warning>
      <para condition='drive=hydraulic'>The car can sink in <xref linkend='stop'/></para>
      <para condition='drive=traction'>The car can rise in <xref linkend='stop'/></para>
    </warning>
    """
  expect problems_for(each(traction, hydraulic), body).is_empty()
}

test "one of a step's warnings doesn't make up for another" {
  body = "<step id='drain'>Drain.<warning>Power</warning>\n<warning id='oil' condition='door=side'>Oil</warning></step>"
  expect problems_for(traction, body) == [step_loses]
}

test "a warning may be cut with its step, or if it has none" {
  body = each(
    "<step>Isolate.<substeps><step>Lock.</step><step condition='door=side'>Drain.<warning>Oil</warning></step></substeps></step>",
    "<section><warning condition='door=side'>Oil</warning><step>Isolate.</step></section>",
    "<step>Isolate.<note condition='door=side'>Oil</note></step>",
  )

  expect problems_for(traction, body).is_empty()
}

test "a procedure can't lose a warning that's in it, or straight before it" {
  body = each(
    procedure(oil_warning),
    procedure("<title>Pit</title><para>First: {oil_warning}</para>"),
    "<procedure id='p'><step>Drain.</step><result>{oil_warning}</result></procedure>",
    oil_warning + procedure(),
    "{oil_warning} <!-- checked --><?page?>\u{a0}\n{procedure()}",
    "{oil_warning}<danger>Power</danger> <caution role='unlinked'>Ropes</caution>{procedure()}",
    "<step>Drain.{oil_warning}{procedure()}</step>",
  )

  expect problems_for(hydraulic, body).is_empty()
  expect problems_for(traction, body).filter(line => line.contains("procedure"))
    == ["{body.count("\n") + 1}{procedure_loses[1..]}"]
}

test "a warning that's only near a procedure isn't linked to it" {
  body = each(
    "{oil_warning}<para>Then:</para>{procedure()}",
    "{oil_warning}<note condition='drive=hydraulic'>Slowly</note>{procedure()}",
    "{oil_warning}Then:{procedure()}",
    "{oil_warning}<section>{procedure()}</section>",
    "<section>{oil_warning}</section>{procedure()}",
    "{oil_warning}<procedure condition='drive=hydraulic'/>{procedure()}",
    procedure() + oil_warning,
    procedure("<procedure condition='drive=hydraulic'>{oil_warning}</procedure>"),
  )

  expect problems_for(traction, body).is_empty()
}

type Wrapper = para | sidebar | caution | tasksummary | procedure | task
type Wrappers = List<Wrapper> where it.size <= 4

test "a task's procedure can't lose a warning that introduces it, however deep" (
  wrappers: Wrappers,
) {
  var inside: Text = oil_warning
  for wrapper in wrappers { inside = "<{wrapper.name}>Mind {inside}</{wrapper.name}>" }
  part = each("tasksummary", "taskprerequisites", "taskrelated", "example")
  other = each("", "<procedure/>")
  body = "<task><{part}>{inside}</{part}>{other}{procedure()}</task><procedure id='later'/>"

  is_linked = part is "tasksummary" | "taskprerequisites"
    and not wrappers.any(wrapper => wrapper is :procedure | :task)
  expect problems_for(hydraulic, body).is_empty()
  expect problems_for(traction, body).filter(line => line.starts_with(`1: procedure "`))
    == if is_linked { [procedure_loses] } else { [] }
}

test "a warning about one of a procedure's steps isn't about all of them" {
  tagged =
    "<step id='s' condition='drive=hydraulic'>Drain. <xref linkend='{each("p", "oil")}'/></step>"
  steps = each(tagged, "<step><substeps><step>Lock.</step>{tagged}</substeps></step>")
  warning = if tagged.contains("oil") { oil_warning } else { oil_warning_about("s") }
  body =
    each(procedure(warning + steps), warning + procedure(steps), task(warning, procedure(steps)))
  expect problems_for(traction, body).is_empty()
}

test "a warning about another procedure's step is still linked to the one that it accompanies" {
  other = "<procedure condition='drive=hydraulic'><step id='s'>Drain.</step></procedure>"
  body = each(
    oil_warning_about("s") + procedure() + other,
    procedure(oil_warning_about("s") + "<para/>" + other),
  )
  expect problems_for(traction, body) == [procedure_loses]
}

test "a warning with no other link is linked to each procedure that it refers to" {
  warning = oil_warning_about(each("p", "title")).replace("Hot", "<xref linkend='q'/> Hot")
  body = "{procedure("<title id='title'/>")}<procedure id='q'/>{warning}"
  expect problems_for(hydraulic, body).is_empty()
  expect problems_for(traction, body).sorted()
    == [procedure_loses, procedure_loses.replace(`"p"`, `"q"`)]
}

test "a warning that has a link only mentions the procedures that it refers to" {
  name = each("procedure", "step")
  body = "{procedure()}<{name} condition='drive=hydraulic'>{oil_warning_about("p")}</{name}>"
  expect problems_for(traction, body).is_empty()
}

test "a procedure can't lose its own part of a warning that refers to it" {
  part = "<para condition='drive=hydraulic'>Hot oil in <xref linkend='p'/></para>"
  warning = "<warning id='oil'>Wear gloves.{part}</warning>"
  expect problems_for(traction, procedure() + warning)
    == [procedure_loses.replace("but", "but its part of")]
  expect problems_for(traction, warning + procedure()).is_empty()
}

test "the role unlinked undoes links to procedures, and never a link to a step" {
  warning = oil_warning_about("p").replace("id=", "role='{each("unlinked", "wide unlinked")}' id=")
  body = each(
    procedure(warning),
    warning + procedure(),
    procedure() + warning,
    task(warning, procedure()),
  )
  expect problems_for(traction, body).is_empty()
  expect problems_for(traction, "{procedure()}<step>Drain.{warning}</step>")
    == [`1: step is kept, but warning "oil" on line 1 is cut`]
  expect problems_for(traction, procedure(oil_warning.replace("id=", "role='not-unlinked' id=")))
    == [procedure_loses]
}

test "a warning that outlives all its steps is pointed out, but isn't a problem" {
  body = "<warning id='oil'>Oil</warning><step condition='door=side'><xref linkend='oil'/></step>"
  master = master_of(body)
  expect problems_for(traction, body).is_empty()
  expect lines_of(spare_warnings(Cut.new(master, traction)))
    == [`1: warning "oil" is kept, but all its steps are cut`]

  shared = master_of("<step><xref linkend='oil'/></step>{body}<warning>Unlinked</warning>")
  expect spare_warnings(Cut.new(shared, traction)).is_empty()
}

test "a warning that outlives its procedure is pointed out" {
  master = master_of("<warning>Hot oil</warning><procedure condition='drive=hydraulic'/>")
  expect spare_warnings(Cut.new(master, hydraulic)).is_empty()
  expect lines_of(spare_warnings(Cut.new(master, traction)))
    == ["1: warning is kept, but all its steps are cut"]
}
