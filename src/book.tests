import ./master { BadMaster, Master }
import ./samples { flaws_in, master_of }

test "every bad condition is listed, even inside another passage" {
  expect flaws_in("<para condition='draft'>\n<phrase condition='doors=side'/></para>") == [
    `1: bad condition: expected OPTION=TYPE, but found "draft"`,
    `2: bad condition: "doors" isn't drive, door or controller`,
  ]
}

test "flaws of different kinds are listed in the order of their lines" {
  expect flaws_in("<xref linkend='a'/>\n<para door='side'/>")
    == [`1: nothing has the id "a"`, `2: write condition="door=side" in place of a door attribute`]
}

test "markup that would get past the cut is refused" {
  expect flaws_in("<para door='side'/>")
    == [`1: write condition="door=side" in place of a door attribute`]
  expect flaws_in("<d:para xmlns:d='http://docbook.org/ns/docbook' d:condition='door=side'/>")
    == ["1: write the condition attribute without a prefix"]
  expect flaws_in("<i:include xmlns:i='http://www.w3.org/2001/XInclude' href='doors.xml'/>")
    == ["1: XInclude isn't supported, so merge the master into one file first"]
  expect Master.parse("<book xmlns='http://docbook.org/ns/docbok'/>") fails BadMaster {
    flaws: [Remark { line: 1, message: "this isn't DocBook's namespace" }],
  }
}

test "however its name is capitalized, a condition is obeyed or refused by that name" {
  var name = ""
  for letter in "condition".bytes { name.push(each(letter, letter.upper_ascii())) }
  (element, prefix) = each(("para", ""), ("para", "d:"), ("svg xmlns='urn:svg'", ""))
  body = "<{element} xmlns:d='{docbook_namespace}' {prefix}{name}='door=side'/>"
  master = master_of(body) catch e {
    expect e.flaws is [only] and only.message.contains(name)
    return
  }

  expect master.book.passages[1].condition is not none
}

test "wherever a role has its choice, that's offered by its own name or the role is refused" {
  before = each("", "wide ", "wide;", "wide; ", "wide;bold ", ";")
  after = each("", " wide", ";wide", " ;wide", ";")
  role = "{before}choice:a{after}"
  master = master_of("<para role='{role}'/>".repeat(2)) catch e {
    expect role.has(';') and e.flaws.all(flaw => flaw.message.contains("role"))
    return
  }

  expect not role.has(';') and master.choices.map(choice => choice.name) == ["choice:a"]
}

test "other attributes may have capitals and semicolons" {
  attributes = "role='wide;bold' Conditions='x' remap='choice:a;b' xmlns:o='urn:o' o:Condition='x'"
  expect flaws_in("<para {attributes} condition='door=Side; door=B'/>").is_empty()
}
