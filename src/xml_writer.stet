// Writes nodes back out as XML.
import ./xml_reader { Content, Doctype }

type OpenElement { position: Size, name: Text }

// While `is_in_tag`, the latest start tag lacks its ">", since the element may turn out empty.
pub type XmlWriter { out: Text, open: List<OpenElement> = [], is_in_tag: Bool = false }

pub fn XmlWriter.new(doctype: Doctype?) -> XmlWriter {
  var out = "<?xml version=\"1.0\" encoding=\"UTF-8\"?>\n"
  if doctype is some(declared) { out.add(doctype_line(declared)) }
  XmlWriter { out }
}

fn doctype_line(doctype: Doctype) -> Text {
  quote = if doctype.system_id.has('"') { "'" } else { "\"" }
  keyword = if doctype.public_id is some(id) { "PUBLIC \"{id}\"" } else { "SYSTEM" }
  "<!DOCTYPE {doctype.name} {keyword} {quote}{doctype.system_id}{quote}>\n"
}

// Nodes have to come in document order, and each one's parent has to have been added.
pub fn XmlWriter.add(edit self, position: Size, parent: Size?, content: Content) {
  @close_up_to(parent)
  if @is_in_tag { @out.push('>') }
  @is_in_tag = content is :element(_)

  match content {
    :text(text) => add_escaped(edit @out, text, special_in_text)
    :instruction(text) => @out.add("<?{text}?>")
    :element(element) => {
      @out.add("<{element.name.written}")
      for attribute in element.attributes {
        @out.add(" {attribute.name.written}=\"")
        add_escaped(edit @out, attribute.value, special_in_attributes)
        @out.push('"')
      }

      @open.push(OpenElement { position, name: element.name.written })
    }
  }
}

pub fn XmlWriter.finish(take self) -> Text {
  @close_up_to(none)
  @out.push('\n')
  @out
}

fn XmlWriter.close_up_to(edit self, parent: Size?) {
  while @open.last()?.position != parent {
    element = @open.pop() else panic("a node's parent is still open")
    if @is_in_tag { @out.add("/>") } else { @out.add("</{element.name}>") }
    @is_in_tag = false
  }
}

// A parser would turn the white space in these sets into something else, unless it's escaped.
const special_in_text = ascii_set("&<>\r")
const special_in_attributes = ascii_set("&<>\"\t\n\r")

fn add_escaped(edit out: Text, text: Str, special: AsciiSet) {
  var rest = text
  while rest.find_in(special) is some(at) {
    out.add(rest[..at])
    match rest[at] {
      '&' => out.add("&amp;")
      '<' => out.add("&lt;")
      '>' => out.add("&gt;")
      '"' => out.add("&quot;")
      else => out.add("&#{Int(rest[at])};")
    }

    rest = rest[at + 1..]
  }

  out.add(rest)
}
