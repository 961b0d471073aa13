import ./samples { flaws_in, master_of }

const xlink = "xmlns:l='http://www.w3.org/1999/xlink'"

test "each of DocBook's ways to refer to an id is found" {
  referrer = each(
    "<xref linkend='a'/>",
    "<command linkend=' a '/>",
    "<link {xlink} l:href='#a'/>",
    "<ulink url='#a'/>",
    "<xref linkend='a' endterm='a'/>",
    "<co linkends='a'/>",
    "<callout arearefs='a'/>",
    "<glosssee otherterm='a'/>",
    "<indexterm startref='a'/>",
    "<indexterm zone='a'/>",
    "<para annotations='a'/>",
    "<annotation annotates='a'/>",
  )

  target = each("<para xml:id='a'/>", "<para id='a'/>")
  expect master_of("{referrer}{target}").references == [Reference { source: 1, target: 2 }]
}

test "an attribute can name several ids" {
  expect master_of("<co id='a'/><co id='b'/><callout arearefs='b a'/>").references
    == [Reference { source: 3, target: 2 }, Reference { source: 3, target: 1 }]
}

test "an id has to exist, and only once" {
  expect flaws_in("<xref linkend='a' condition='door=none'/>") == [`1: nothing has the id "a"`]
  expect flaws_in("<xref linkend=''/>") == [`1: nothing has the id ""`]
  expect flaws_in("<para id='a'/>\n<para xml:id='a'/>") == [`2: the id "a" is also on line 1`]
}

test "a reference to another document is refused, but a web address isn't" {
  expect flaws_in("<olink targetdoc='parts'/>") == ["1: olink points outside the manual"]
  expect flaws_in("<link {xlink} l:href='parts.xml#a'/>") == ["1: link points outside the manual"]
  address = each("https://example.com/#a", "HTTP://example.com", "mailto:a@example.com", "tel:112")
  expect flaws_in("<link {xlink} l:href='{address}'/>").is_empty()
}

test "a link can lead to only one place" {
  targets = "<step id='a'/><step id='b'/>"
  ends = each("linkend='a b'", "linkend='a' l:href='#b'", "l:href='#a' url='#b'")
  expect flaws_in("{targets}<link {xlink} {ends}/>") == ["1: link points to more than one place"]
  expect flaws_in("{targets}<link {xlink} linkend='a' l:href='#a'/>").is_empty()
}

test "one address doesn't hide another" {
  link = "<link {xlink} l:href='https://example.com/'"
  expect flaws_in("{link} url='#a'/>") == [`1: nothing has the id "a"`]
  expect flaws_in("{link} url='parts.xml'/>") == ["1: link points outside the manual"]
}

test "a drawing's own ids and links are left alone" {
  drawing = "<svg xmlns='http://www.w3.org/2000/svg' {xlink}><g id='a'/><use l:href='#a'/></svg>"
  expect master_of(drawing.repeat(2)).references.is_empty()
}
