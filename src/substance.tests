import ./samples { hydraulic, problems_for, traction }

const svg = "xmlns='http://www.w3.org/2000/svg'"
const side_doors = "condition='door=side'"
const side_door_phrase = "<phrase {side_doors}>Slide it.</phrase>"

// The first is chosen for a traction elevator.
fn choice_of(name: Str, inside: Str) -> Text {
  first = "<{name} role='choice:a' condition='drive=traction'>{inside}</{name}>"
  "{first}<{name} role='choice:a' condition='drive=hydraulic'/>"
}

test "a step can't be left with nothing to do" {
  left = each(
    "",
    "<title>Drain</title>",
    "<titleabbrev>Drain</titleabbrev>",
    "<info>Revised</info>",
    "<indexterm>Oil</indexterm>",
    "<remark>Check this</remark>",
    "<tip>Use a tray</tip>",
    "<warning>Oil</warning>",
    "<note>Slowly</note>",
    "<important>Slowly</important>",
    "<?page?>",
    ".",
    "( – )。",
    "\u{a0}",
  )
  body = "<step>{left}<para condition='door=side'>Drain.</para></step>"
  expect problems_for(hydraulic, body).is_empty()
  expect problems_for(traction, body) == ["1: step is kept, but all that it says is cut"]
}

test "a reference or a picture is enough for a step" {
  left = each(
    "<xref linkend='a'/>",
    "<imagedata fileref='a.png'/>",
    "<graphic fileref='a.png'/>",
    "<inlinegraphic fileref='a.png'/>",
    "<videodata fileref='a.mp4'/>",
    "<svg xmlns='urn:svg'/>",
  )
  body = "<para id='a'/><step>{left}<para condition='door=side'>Drain.</para></step>"
  expect problems_for(traction, body).is_empty()
}

test "a list of steps can't be left with none" {
  name = each("procedure", "substeps")
  body = "<{name}><para>Do this:</para><step condition='door=side'>Drain.</step></{name}>"
  expect problems_for(hydraulic, body).is_empty()
  expect problems_for(traction, body) == ["1: {name} is kept, but has no step left to do"]
}

test "a warning can't be left with only its title" {
  body = "<warning id='oil'><title>Danger</title> <para> <phrase condition='door=side'>Oil</phrase> </para></warning>"
  expect problems_for(hydraulic, body).is_empty()
  expect problems_for(traction, body) == [`1: warning "oil" is kept, but all that it says is cut`]
}

test "a warning can't be left without words of its own" {
  left = each(
    ".",
    "<mediaobject><imagedata fileref='hazard.png'/><textobject>Hazard sign</textobject></mediaobject>",
    "<inlinemediaobject><alt>Hazard sign</alt><imagedata fileref='hazard.png'/></inlinemediaobject>",
    "(<xref linkend='drain'/>)",
    "<link linkend='drain'>step 1</link>",
  )

  body = "<warning id='oil'><phrase condition='door=side'>Hot oil</phrase>{left}</warning><step id='drain'/>"
  expect problems_for(hydraulic, body).is_empty()
  expect problems_for(traction, body) == [`1: warning "oil" is kept, but all that it says is cut`]
}

test "a warning that never had words needs only its picture or its reference" {
  content = each("<imagedata fileref='hazard.png'", "<xref linkend='a'")
  expect problems_for(traction, "<para id='a'/><warning>{content}/></warning>").is_empty()
  expect problems_for(
    traction,
    "<para id='a'/><warning>{content} condition='door=side'/></warning>",
  ) == ["1: warning is kept, but all that it says is cut"]
}

test "a warning's words may be in any script" {
  body =
    "<warning>{each("Öl", "高温", "масло", "400")}<para condition='door=side'>Oil</para></warning>"
  expect problems_for(traction, body).is_empty()
}

test "a step, a procedure or a warning that says nothing in the master isn't the cut's fault" {
  expect problems_for(traction, "<procedure><step/></procedure><warning/>").is_empty()
}

test "the chosen alternative can't be left with nothing to say" {
  name = each("phrase", "section", "note", "entry", "step", "warning")
  left = each("", ".", "<title>Doors</title>")
  expect problems_for(traction, choice_of(name, left + side_door_phrase))
    == ["1: {name} is kept, but all that it says is cut"]
}

test "the chosen alternative may be shortened, or say nothing in the master" {
  inside =
    each("", " ", "Open it.{side_door_phrase}", "<graphic fileref='a.png'/>{side_door_phrase}")
  expect problems_for(each(traction, hydraulic), choice_of("phrase", inside)).is_empty()
  expect problems_for(traction, "<phrase role='wide'>{side_door_phrase}</phrase>").is_empty()
}

test "a picture that has a file, or never had a drawing, isn't emptied" {
  picture = each(
    "<imagedata fileref='a.png'><svg {svg} {side_doors}/></imagedata>",
    "<imagedata entityref='a'><svg {svg} {side_doors}/></imagedata>",
    "<imagedata><info {side_doors}>ISO 7010</info></imagedata>",
    "<svg {svg}><rect><title {side_doors}>Oil</title></rect></svg>",
    "<svg {svg}><rect/><text {side_doors}>Oil</text></svg>",
  )

  expect problems_for(traction, "<step>{picture}<para {side_doors}>Drain.</para></step>").is_empty()
}

test "a picture that's itself the chosen alternative can't be emptied" {
  chosen = "<svg {svg} role='choice:a'><rect {side_doors}/></svg>"
  expect problems_for(traction, "{chosen}<svg {svg} role='choice:a' condition='door=swing'/>")
    == ["1: svg is kept, but all that it says is cut"]
}

test "an element that's printed isn't metadata, though it's named like some" {
  name = each("classsynopsisinfo", "funcsynopsisinfo", "synopsisinfo", "msginfo")
  body = "<step><{name}>Fault 7</{name}><para {side_doors}>Drain.</para></step>"
  expect problems_for(traction, body).is_empty()
}

test "a biblioref says as much as any other reference" {
  name = each("warning", "step")
  body = "<{name}><biblioref linkend='a' {side_doors}/></{name}><bibliomixed id='a'/>"
  expect problems_for(traction, body) == ["1: {name} is kept, but all that it says is cut"]
}

// Each of these tells a reader something.
table Mark | name: Str   | attributes: Str     | text: Str {
  words    | "phrase"    | ""                  | "Hot oil"
  file     | "imagedata" | "fileref='oil.png'" | ""
  entity   | "graphic"   | "entityref='oil'"   | ""
  included | "textdata"  | "fileref='oil.txt'" | ""
  shape    | "rect"      | svg                 | ""
  symbol   | "text"      | svg                 | "!"
  cited    | "biblioref" | "linkend='a'"       | ""
  pointer  | "xref"      | "linkend='a'"       | ""
}

// These print only what's put in them. `unprinted` is what each may have besides.
table Holder  | is_picture: Bool | attributes: Str | unprinted: Str {
  para        | false            | ""              | "<indexterm>Oil</indexterm>"
  mediaobject | false            | ""              | "<objectinfo>ISO 7010</objectinfo>"
  sidebar     | false            | ""              | "<sidebarinfo><date>2027</date></sidebarinfo>"
  figure      | false            | ""              | "<blockinfo><graphic/></blockinfo>"
  imagedata   | true             | ""              | "<info>ISO 7010</info>"
  textobject  | true             | ""              | "<objectinfo>ISO 7010</objectinfo>."
  alt         | true             | ""              | " "
  svg         | true             | svg             | "<title>Oil</title><defs><path/></defs>"
  g           | true             | svg             | "<desc>Oil</desc><style>a</style><metadata/>"
}

type Holders = List<Holder> where it.size <= 3

// A mark inside its holders, innermost first. If there's an element at `tagged`, counting out from
// the mark, it's cut for a traction elevator.
type Part { mark: Mark, holders: Holders, tagged: Depth }
type Depth = Size where it <= 4
type Parts = List<Part> where 1 <= it.size <= 3

fn Part.is_cut(self) -> Bool { @tagged <= @holders.size }

fn Part.is_words(self) -> Bool {
  @mark == :words and not @holders.any(each => each.is_picture)
}

fn Part.element(self, depth: Size, name: Str, attributes: Str, inside: Str) -> Text {
  namespace = if attributes == svg { "" } else { "xmlns=''" }
  condition = if depth == @tagged { side_doors } else { "" }
  "<{name} {namespace} {attributes} {condition}>{inside}</{name}>"
}

fn Part.xml(self) -> Text {
  var xml = @element(0, @mark.name, @mark.attributes, @mark.text)
  for at, holder in @holders {
    xml = @element(at + 1, holder.name, holder.attributes, holder.unprinted + xml)
  }

  xml
}

test "a warning, a step or an alternative is withheld just when nothing printed is left of it" (
  parts: Parts,
) {
  (name, role) = each(("warning", ""), ("step", ""), ("sidebar", "role='choice:a'"))
  inside = parts.map(part => part.xml()).join("")
  body = "<{name} {role}>{inside}</{name}><para {role} condition='door=swing'/><para id='a'/>"

  needs_words = name == "warning" and parts.any(part => part.is_words())
  is_silent = parts.all(part => part.is_cut() or (needs_words and not part.is_words()))
  expect problems_for(hydraulic, body).is_empty()
  expect problems_for(traction, body)
    == if is_silent { ["1: {name} is kept, but all that it says is cut"] } else { [] }
}
