fn texts(source: [u8]) -> List<Text> {
  XmlReader.parse(source).nodes
    .filter_map(node => if node.content is :text(text) { text } else { none })
}

fn in_utf16(ascii: Str) -> List<u8> {
  concat([[0xff, 0xfe], ascii.bytes.flat_map(byte => [byte, 0])])
}

const docbook_4 = `<!DOCTYPE a PUBLIC "-//OASIS//DTD DocBook XML V4.5//EN" "docbookx.dtd"`

test "nodes come in document order, with their parents and lines" {
  nodes = XmlReader.parse("<a>\n<b>x</b>\n\n<c/></a>").nodes
  expect nodes.map(node => (node.parent else -1, Int(node.line)))
    == [(-1, 1), (0, 1), (0, 2), (2, 2), (0, 2), (0, 4)]
}

test "a tag's line is the one that it starts on, in any encoding" {
  source = "<a>\r\n<!--\r\n--><b\r\nk='1'/></a>"
  expect XmlReader.parse(each(concat([source]), in_utf16(source))).nodes.last()?.line == 3
}

test "a long comment is read once, and not again for each of its lines" {
  comment = "<!--{"<para>An old chapter</para>\n".repeat(100_000)}-->"
  expect XmlReader.parse("<a>{comment}<b/></a>").nodes.last()?.line == 100_001
}

test "a name has its namespace and the prefix that it was written with" {
  :element(root) = XmlReader.parse(`<d:a xmlns:d="urn:d" xml:id="x"/>`).nodes[0].content
    else panic("the root is an element")
  expect root.name == Name { written: "d:a", namespace: "urn:d", local: "a" }
  expect root.attributes.map(attribute => attribute.name.written) == ["xmlns:d", "xml:id"]
}

test "text is joined across comments, entities and CDATA" {
  expect texts("<a>x<!-- note -->&amp;<![CDATA[<y>]]></a>") == ["x&<y>"]
  expect texts("{docbook_4} [<!ENTITY lift 'L9'>]><a>&lift;&mdash;</a>") == ["L9—"]
}

test "the declared encoding is used" {
  expect texts(concat([`<?xml version="1.0" encoding="ISO-8859-1"?><a>`, [0xb0], "</a>"])) == ["°"]
  for encoding in ["no-such", "shift_jis"] {
    expect texts("<?xml version='1.0' encoding='{encoding}'?><a/>") fails Malformed { line: 1, .. }
  }
}

test "malformed XML is refused, with its line" {
  expect texts("<a>\n<b></a>") fails Malformed { line: 2, message: "mismatched tag" }
  expect texts("") fails Malformed { line: 1, message: "no element found" }
  expect texts("<a>\n<x:b/></a>") fails Malformed { line: 2, message: "unbound prefix" }
}

test "no entity is lost silently" {
  expect texts("{docbook_4}>\n<a>&lift;</a>") fails Malformed {
    line: 2,
    message: "undefined entity &lift;",
  }

  expect texts("{docbook_4}>\n<a condition='x &more;'/>") fails Malformed {
    line: 2,
    message: "undefined entity &more; in an attribute",
  }

  expect texts("{docbook_4} [<!ENTITY all 'x &more;'>]>\n<a condition='&all;'/>") fails Malformed {
    line: 2,
    message: "undefined entity &more; in an attribute",
  }

  expect texts("<!DOCTYPE a [<!ENTITY part SYSTEM 'part.xml'>]><a>&part;</a>") fails Malformed {
    line: 1,
    message: "the entity part is in another file",
  }
}

const latin_1 = `<?xml version="1.0" encoding="ISO-8859-1"?>`

test "an undefined entity is refused at the end of a long tag, or in an attribute's default" {
  source = each(
    "{latin_1}{docbook_4}>\n<a alt='{"x".repeat(1100)}' condition='x &more;'/>",
    "{docbook_4} [\n<!ATTLIST a condition CDATA 'x &more;'>]><a/>",
  )

  expect texts(source) fails Malformed {
    line: 2,
    message: "undefined entity &more; in an attribute",
  }
}

test "a parameter entity is refused, so that no declaration after it is skipped" {
  subset = "<!ENTITY % shared ''>\n%shared;<!ENTITY phone '555 0100'>"
  expect texts("{docbook_4} [{subset}]><a>Call &phone;</a>") fails Malformed {
    line: 2,
    message: "the parameter entity %shared; isn't supported",
  }
}

test "a long comment isn't taken for a tag" {
  expect texts("{latin_1}{docbook_4}><a><!--{"x".repeat(1020)}<b>&mdash;</b>-->x</a>") == ["x"]
}

// Unless it's in UTF-8, the parser hands over a token in pieces of 1,024 bytes.
test "only an entity in an attribute is refused, in any encoding and wherever a piece ends" {
  (start, end, is_attribute) = each(
    ("<a k='", "&deg;'/>", true),
    ("<a k='", "> ' j=\"&deg;\"></a>", true),
    ("<a k='", "'>&deg;</a>", false),
    ("<a><!--", "<b k='&deg;'>--></a>", false),
    ("<a><?note ", "<b k='&deg;'>?></a>", false),
    ("<a><![CDATA[", "<b k='&deg;'>]]></a>", false),
  )

  encoding = each("UTF-8", "ISO-8859-1", "UTF-16")
  for padding in 1005..1030 {
    source =
      "<?xml version='1.0' encoding='{encoding}'?>{docbook_4}>{start}{"x".repeat(padding)}{end}"
    encoded = if encoding == "UTF-16" { in_utf16(source) } else { concat([source]) }
    if is_attribute {
      expect texts(encoded) fails Malformed {
        message: "undefined entity &deg; in an attribute",
        ..,
      }
    } else {
      _ = texts(encoded)
    }
  }
}

test "entities that expand to gigabytes are refused" {
  var source = "<!DOCTYPE a [<!ENTITY e0 '{"x".repeat(1000)}'>"
  for level in 1..9 {
    source.add("<!ENTITY e{level} '{"&e{level - 1};".repeat(10)}'>")
  }

  expect texts("{source}]><a>&e8;</a>") fails Malformed { .. }
}
