import ./master { BadMaster, Master }
import ./samples { flaws_in }

test "every bad condition is listed, even inside another passage" {
  expect flaws_in("<para condition='draft'>\n<phrase condition='doors=side'/></para>") == [
    `1: bad condition: expected OPTION=TYPE, but found "draft"`,
    `2: bad condition: "doors" isn't drive, door or controller`,
  ]
}

test "flaws of different kinds are listed in the order of their lines" {
  expect flaws_in("<xref linkend='a'/>\n<para door='side'/>")
    == [`1: nothing has the id "a"`, `2: write condition="door=side" in place of a door attribute`]
}

test "markup that would get past the cut is refused" {
  expect flaws_in("<para door='side'/>")
    == [`1: write condition="door=side" in place of a door attribute`]
  expect flaws_in("<d:para xmlns:d='http://docbook.org/ns/docbook' d:condition='door=side'/>")
    == ["1: write the condition attribute without a prefix"]
  expect flaws_in("<i:include xmlns:i='http://www.w3.org/2001/XInclude' href='doors.xml'/>")
    == ["1: XInclude isn't supported, so merge the master into one file first"]
  expect Master.parse("<book xmlns='http://docbook.org/ns/docbok'/>") fails BadMaster {
    flaws: [Remark { line: 1, message: "this isn't DocBook's namespace" }],
  }
}
