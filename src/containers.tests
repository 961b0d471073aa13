import ./cut { find_applying }
import ./master { Master }
import ./samples { master_of, traction }

const oil_paragraph = "<para condition='drive=hydraulic'>Oil</para>"

fn emptied_in(master: Master) -> List<Text> {
  emptied = find_emptied(master.book, master.contents, find_applying(master.book, traction))
  var names = List<Text>()
  for at, is_emptied in emptied {
    if is_emptied { names.push(master.book.describe(at)) }
  }

  names
}

fn emptied(body: Str) -> List<Text> { emptied_in(master_of(body)) }

test "each kind of list and section can be emptied" {
  name = each(
    "itemizedlist",
    "orderedlist",
    "variablelist",
    "chapter",
    "appendix",
    "section",
    "sect1",
    "sect2",
    "sect3",
    "sect4",
    "sect5",
  )

  namespace = each("", " xmlns='http://docbook.org/ns/docbook'")
  expect emptied("<{name}{namespace}>{oil_paragraph}</{name}>") == [name]
}

test "only a list or a section can be emptied, and never the root" {
  name = each("simplelist", "listitem", "sidebar", "part", "preface", "simplesect", "sect6")
  expect emptied("<{name}>{oil_paragraph}</{name}>").is_empty()
  expect emptied("<x:section xmlns:x='urn:x'>{oil_paragraph}</x:section>").is_empty()
  expect emptied_in(Master.parse("<chapter>{oil_paragraph}</chapter>")).is_empty()
}

test "a heading, white space, a comment or an instruction isn't content" {
  left = each(
    "<title>Oil</title>",
    "<subtitle>Oil</subtitle>",
    "<titleabbrev>Oil</titleabbrev>",
    "<indexterm><primary>oil</primary></indexterm>",
    "<info><abstract><para>Oil</para></abstract></info>",
    "<sect1info/>",
    "<blockinfo/>",
    " \t\n\u{a0}",
    "<!-- Oil -->",
    "<?dbfo keep-together='always'?>",
  )

  expect emptied("<section>{left}{oil_paragraph}{left}</section>") == ["section"]
  expect emptied("<section>{left}</section>").is_empty()
}

test "any text or child outside the heading is content, even if it says nothing" {
  left = each(
    "<para/>",
    "<anchor/>",
    "<remark/>",
    "<informaltable/>",
    "<x:title xmlns:x='urn:x'/>",
    "<para><phrase condition='drive=hydraulic'>Oil</phrase></para>",
    "<itemizedlist><title>Your tools</title></itemizedlist>",
    ".",
  )

  expect emptied("<section>{left}{oil_paragraph}</section>").is_empty()
  expect emptied("<section>{oil_paragraph}{left}</section>").is_empty()
}

test "a section that loses only its heading, or is cut itself, isn't emptied" {
  expect emptied("<section><title condition='drive=hydraulic'>Oil</title></section>").is_empty()
  expect emptied("<section condition='drive=hydraulic'><para>Oil</para></section>").is_empty()
}

test "what's emptied no longer counts as content" {
  list = "<itemizedlist>{oil_paragraph}</itemizedlist>"
  expect emptied("<chapter>{oil_paragraph}<section>{list}</section></chapter>")
    == ["chapter", "section", "itemizedlist"]
  expect emptied("<section><para>{list}</para></section>") == ["itemizedlist"]
}
