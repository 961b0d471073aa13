// Writes nodes back out as XML.
import ./xml_reader { Attribute, Content, Doctype }

pub spec fn prolog(doctype: Doctype?) -> [u8] {
  declaration = `<?xml version="1.0" encoding="UTF-8"?>`.bytes + "\n"
  declared = doctype else return declaration
  quote = if declared.system_id.has('"') { "'" } else { "\"" }
  keyword = if declared.public_id is some(id) {
    "PUBLIC \"".bytes + id + "\""
  } else {
    "SYSTEM".bytes
  }

  declaration
    + "<!DOCTYPE "
    + declared.name
    + " "
    + keyword
    + " "
    + quote
    + declared.system_id
    + quote
    + ">\n"
}

spec fn escaped_byte(byte: u8, is_in_attribute: Bool) -> [u8] {
  match byte {
    '&' => "&amp;"
    '<' => "&lt;"
    '>' => "&gt;"
    '\r' => "&#13;"
    '"' if is_in_attribute => "&quot;"
    '\t' if is_in_attribute => "&#9;"
    '\n' if is_in_attribute => "&#10;"
    else => [byte]
  }
}

pub spec fn escaped(text: [u8], is_in_attribute: Bool) -> [u8] {
  opaque

  claim result.is_empty() == text.is_empty()

  text.flat_map(byte => escaped_byte(byte, is_in_attribute))
}

pub spec fn attribute_xml(name: [u8], value: [u8]) -> [u8] {
  " ".bytes + name + "=\"" + escaped(value, true) + "\""
}

pub spec fn attributes_xml(attributes: [Attribute]) -> [u8] {
  attributes.flat_map(attribute => attribute_xml(attribute.name.written, attribute.value))
}

pub spec fn end_tag(name: [u8]) -> [u8] { "</".bytes + name + ">" }

// All of a node, or of an element just its name and attributes.
pub spec fn opening(content: Content) -> [u8] {
  match content {
    :text(text) => escaped(text, false)
    :instruction(text) => "<?".bytes + text + "?>"
    :element(element) => "<".bytes + element.name.written + attributes_xml(element.attributes)
  }
}

// What ends all the open elements but the outermost `depth` of them.
pub spec fn closings(open: [OpenElement], is_in_tag: Bool, depth: Int) -> [u8] {
  if open.size <= max(depth, 0) { return [] }
  (if is_in_tag { "/>".bytes } else { end_tag(open[open.size - 1].name) })
    + closings(open[..open.size - 1], false, depth)
}

pub data OpenElement { position: Size, name: Text }

// While `is_in_tag`, the latest start tag lacks its ">", since the element may turn out empty.
pub type XmlWriter {
  pub readonly out: Text,
  pub readonly open: List<OpenElement> = [],
  pub readonly is_in_tag: Bool = false,
}

pub fn XmlWriter.new(doctype: Doctype?) -> XmlWriter {
  claim result.out == prolog(doctype) and result.open.is_empty() and not result.is_in_tag

  var out = "<?xml version=\"1.0\" encoding=\"UTF-8\"?>\n"
  if doctype is some(declared) { out.add(doctype_line(declared)) }
  XmlWriter { out }
}

fn doctype_line(doctype: Doctype) -> Text {
  quote = if doctype.system_id.has('"') { "'" } else { "\"" }
  keyword = if doctype.public_id is some(id) { "PUBLIC \"{id}\"" } else { "SYSTEM" }
  "<!DOCTYPE {doctype.name} {keyword} {quote}{doctype.system_id}{quote}>\n"
}

// Adds a node to the innermost open element. An element stays open until `close_up_to` ends it.
pub fn XmlWriter.add(edit self, position: Size, content: Content) {
  claim if opening(content).is_empty() {
    self == old self
  } else {
    @out == (old @out).bytes + (if old @is_in_tag { ">" } else { "" }) + opening(content)
      and @is_in_tag == (content is :element(_))
  }

  claim if content is :element(element) {
    @open == old @open + [OpenElement { position, name: element.name.written }]
  } else {
    @open == old @open
  }

  if content is :text("") { return }
  if @is_in_tag { @out.push('>') }
  @is_in_tag = content is :element(_)

  match content {
    :text(text) => add_escaped(edit @out, text, is_in_attribute: false)
    :instruction(text) => @out.add("<?{text}?>")
    :element(element) => {
      @out.add("<{element.name.written}")
      add_attributes(edit @out, element.attributes)
      @open.push(OpenElement { position, name: element.name.written })
    }
  }
}

fn add_attributes(edit out: Text, attributes: [Attribute]) {
  claim out == (old out).bytes + attributes_xml(attributes)

  for attribute in attributes {
    out.add(" {attribute.name.written}=\"")
    add_escaped(edit out, attribute.value, is_in_attribute: true)
    out.push('"')
  }
}

pub fn XmlWriter.finish(take self) -> Text {
  claim result == (old @out).bytes + closings(old @open, old @is_in_tag, 0) + "\n"

  @close_up_to(none)
  @out.push('\n')
  @out
}

// Ends the elements inside `parent`, which has to be open.
pub fn XmlWriter.close_up_to(edit self, parent: Size?) {
  claim @open.is_prefix_of(old @open) and @open.last()?.position == parent
  claim @out == (old @out).bytes + closings(old @open, old @is_in_tag, @open.size)
  claim @is_in_tag == (old @is_in_tag and @open.size == old @open.size)

  while @open.last()?.position != parent {
    invariant every depth in 0..=@open.size {
      @out.bytes + closings(@open, @is_in_tag, depth)
        == (old @out).bytes + closings(old @open, old @is_in_tag, depth)
    }

    element = @open.pop() else panic("a node's parent is still open")
    if @is_in_tag { @out.add("/>") } else { @out.add("</{element.name}>") }
    @is_in_tag = false
  }
}

// A parser would turn the white space in these sets into something else, unless it's escaped.
const special_in_text = ascii_set("&<>\r")
const special_in_attributes = ascii_set("&<>\"\t\n\r")

fn add_escaped(edit out: Text, text: Str, is_in_attribute: Bool) {
  claim out == (old out).bytes + escaped(text, is_in_attribute)

  special = if is_in_attribute { special_in_attributes } else { special_in_text }
  var rest = text
  while rest.find_in(special) is some(at) {
    invariant out.bytes + escaped(rest, is_in_attribute)
      == (old out).bytes + escaped(text, is_in_attribute)

    proof plain_text_is_unchanged(rest.bytes[..at], is_in_attribute)
    proof escaped_in_parts(rest.bytes, at, is_in_attribute)
    prove entity_for(rest[at]) == escaped_byte(rest[at], is_in_attribute)
    out.add(rest[..at])
    out.add(entity_for(rest[at]))
    rest = rest[at + 1..]
  }

  proof plain_text_is_unchanged(rest.bytes, is_in_attribute)
  out.add(rest)
}

table entity_for(special: u8) -> Str {
  '&'  => "&amp;"
  '<'  => "&lt;"
  '>'  => "&gt;"
  '"'  => "&quot;"
  '\t' => "&#9;"
  '\n' => "&#10;"
  '\r' => "&#13;"
  else => panic("only those are special")
}

proof fn plain_text_is_unchanged(text: [u8], is_in_attribute: Bool) {
  require every byte in text { escaped_byte(byte, is_in_attribute) == [byte] }
  claim escaped(text, is_in_attribute) == text
}

proof fn escaped_in_parts(text: [u8], at: Int, is_in_attribute: Bool) {
  require 0 <= at < text.size
  claim escaped(text, is_in_attribute)
    == escaped(text[..at], is_in_attribute)
      + escaped_byte(text[at], is_in_attribute)
      + escaped(text[at + 1..], is_in_attribute)
}
