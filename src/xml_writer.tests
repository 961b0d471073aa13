import ./xml_reader { XmlReader }

const declaration = "<?xml version=\"1.0\" encoding=\"UTF-8\"?>\n"

fn copy_of(source: Str) -> Text {
  parsed = XmlReader.parse(source)
  var writer = XmlWriter.new(parsed.doctype)
  for at, node in parsed.nodes {
    writer.close_up_to(node.parent)
    writer.add(at, node.content)
  }

  writer.finish()
}

test "a document is written as it was read" {
  body = each(
    `<a/>`,
    `<a>x<b><c/></b> <b k="1">é</b><?page break?><?stop?></a>`,
    `<a xmlns="urn:a" xmlns:x="urn:x" x:k="1"><x:b xmlns:x="urn:y"/><c xmlns=""/><x:d/></a>`,
    `<a k="&amp;&lt;&quot;'&#9;&#10;&#13;">&amp;&lt;]]&gt;"&#13;</a>`,
    "<!DOCTYPE a PUBLIC \"-//A//EN\" \"a.dtd\">\n<a/>",
    "<!DOCTYPE a SYSTEM 'a\".dtd'>\n<a/>",
  )

  expect copy_of(body) == "{declaration}{body}\n"
}

test "comments are left out, as they may be for the maker's eyes only" {
  expect copy_of("<!-- a --><a>x<!-- b -->y</a>") == "{declaration}<a>xy</a>\n"
}

test "any characters that XML allows read back the same" (characters: List<Char>) {
  var escaped = ""
  for character in characters {
    code = Int(character)
    if code is 9 | 10 | 13 | 0x20..=0xfffd | 0x1_0000..=0x10_ffff { escaped.add("&#{code};") }
  }

  source = "<a k='{escaped}'>{escaped}</a>"
  expect XmlReader.parse(copy_of(source)).nodes.map(node => node.content)
    == XmlReader.parse(source).nodes.map(node => node.content)
}
