// Reads XML with Python's xml.etree.ElementTree. xml_reader.py answers the port.

// `written` is the name with its prefix, as in "xlink:href". `namespace` is empty if there's none.
pub data Name { written: Text, namespace: Text, local: Text }

pub data Attribute { name: Name, value: Text }

// Namespace declarations are among the attributes.
pub data Element { name: Name, attributes: List<Attribute> }

pub type Content = element(Element) | text(Text) | instruction(Text)

// From this byte on, a text comes from this line. Its own line breaks can't tell that, since
// comments hide some, and entities add others.
pub data LineStart { offset: Size, line: Size }

// `parent` is the position of the enclosing element in the list of nodes.
pub data Node { parent: Size?, line: Size, later_lines: List<LineStart>, content: Content }

pub data Doctype { name: Text, public_id: Text?, system_id: Text }

// The root element and all that it holds, in document order, without comments.
pub data Parsed { doctype: Doctype?, nodes: List<Node> }

pub data Malformed { line: Size, message: Text }

pub port XmlReader {
  parse(source: [u8]) readonly -> Parsed fails Malformed
}
