// A DocBook document as a flat list of passages, each with its condition.
import unicode
import ./conditions { Condition, Option }
import ./standing { standing_of }
import ./xml_reader { Content, Doctype, Element, LineStart, Name, Node, Parsed }

const docbook_namespace = "http://docbook.org/ns/docbook"
const xml_namespace = "http://www.w3.org/XML/1998/namespace"
const svg_namespace = "http://www.w3.org/2000/svg"
const xinclude_namespace = "http://www.w3.org/2001/XInclude"

// Something to tell the writers about a line of the master.
pub data Remark { line: Size, message: Text }

pub type Kind =
  | step
  | procedure
  | substeps
  | warning
  | words
  | sign     // a picture in a file or a reference, whose text only labels it
  | drawing  // a picture that's in the master, or a part of one, which a cut can empty
  | aside    // a title, a note or metadata, which says nothing without what it accompanies
  | other

// An element or a run of text. `parent` is the position of the element that encloses it.
pub data Passage {
  parent: Size?,
  line: Size,
  later_lines: List<LineStart>,
  content: Content,
  kind: Kind,
  condition: Condition?,
}

// The line of the master that has this byte of the passage's text.
pub fn Passage.line_at(self, offset: Size) -> Size {
  begun = @later_lines.partition_point(start => start.offset <= offset)
  @later_lines[..begun].last()?.line else @line
}

// The passages are in document order, so the root comes first.
pub type Book { pub readonly doctype: Doctype?, pub readonly passages: List<Passage> }
  claim every at, passage in @passages {
    if passage.parent is some(parent) { parent < at }
  }
  claim is_nested(@passages)
  claim every passage in @passages { has_right_kind(passage) }

// Whatever comes between an element and one of its children is inside that element too.
pub spec fn is_nested(passages: [Passage]) -> Bool {
  every child, passage in passages {
    every between in 0..child {
      if passage.parent is some(parent) and parent < between {
        passages[between].parent is some(inner) and inner >= parent
      }
    }
  }
}

// This covers the kinds that the rules name.
spec fn has_right_kind(passage: Passage) -> Bool {
  content = passage.content
  (passage.kind == :step) == is_element(content, "step")
    and (passage.kind == :procedure) == is_element(content, "procedure")
    and (passage.kind == :substeps) == is_element(content, "substeps")
    and (passage.kind == :warning)
      == (is_element(content, "warning")
        or is_element(content, "caution")
        or is_element(content, "danger"))
}

spec fn has_right_condition(passage: Passage) -> Bool {
  :element(element) = passage.content else return passage.condition is none
  written = attribute(element, "condition") else return passage.condition is none
  Condition.parse(written) returns condition and passage.condition == condition
}

// There's a passage for each node, with the condition that's written on it.
pub spec fn is_read_from(book: Book, parsed: Parsed) -> Bool {
  book.doctype == parsed.doctype
    and book.passages.size == parsed.nodes.size
    and every at, passage in book.passages {
      is_copy_of(passage, parsed.nodes[at]) and has_right_condition(passage)
    }
}

spec fn is_copy_of(passage: Passage, node: Node) -> Bool {
  passage.parent == node.parent and passage.line == node.line and passage.content == node.content
}

// Adds a flaw for each piece of markup that can't be cut safely.
pub fn Book.from_xml(take parsed: Parsed, edit flaws: List<Remark>) -> Book {
  claim if flaws.is_empty() { is_read_from(result, old parsed) }

  Parsed { doctype, nodes } = take parsed
  var passages = List<Passage>()
  for node in take nodes {
    Node { parent, line, later_lines, content } = take node
    if parent is some(at) and not is_open(passages, at) { panic("nodes come in document order") }

    var condition: Condition? = none
    if content is :element(element) {
      if unsupported(element, is_root: parent is none) is some(message) {
        flaws.push(Remark { line, message })
      }

      condition = condition_of(element) catch e {
        flaws.push(Remark { line, message: "bad condition: {e.reason}" })
        none
      }
    }

    passages.push(Passage { parent, line, later_lines, content, kind: kind_of(content), condition })
  }

  Book { doctype, passages }
}

// Whether this is the last passage, or one that encloses it.
fn is_open(passages: [Passage], outer: Size) -> Bool {
  proved require is_nested(passages)
  claim if result {
    outer < passages.size and every at in outer + 1..passages.size {
      passages[at].parent is some(parent) and parent >= outer
    }
  }

  var inner = passages.size - 1
  while inner > outer {
    parent = passages[inner].parent else return false
    if parent >= inner { return false }
    inner = parent
  }

  inner == outer
}

fn kind_of(content: Content) -> Kind {
  match content {
    :element(element) => kind_of_element(element)
    :text(text) => if has_letter_or_digit(text) { :words } else { :other }
    :instruction(_) => :other
  }
}

fn has_letter_or_digit(text: Str) -> Bool {
  text.chars.any(c => unicode.is_letter(c) or unicode.is_digit(c))
}

fn kind_of_element(element: Element) -> Kind {
  name = element.name.local
  if not is_docbook(element) {
    is_undrawn = name is "title" | "desc" | "metadata" | "defs" | "style"
    return if is_undrawn and element.name.namespace == svg_namespace { :aside } else { :drawing }
  }

  match name {
    "step" => :step
    "warning" | "caution" | "danger" => :warning
    "procedure" => :procedure
    "substeps" => :substeps
    "xref" | "link" | "ulink" | "biblioref" => :sign
    "graphic" | "inlinegraphic" | "videodata" | "textdata" => :sign
    "imagedata" if names_file(element) => :sign
    "imagedata" | "textobject" | "alt" => :drawing
    else => if standing_of(name).can_speak { :other } else { :aside }
  }
}

fn names_file(element: Element) -> Bool {
  attribute(element, "fileref") is not none or attribute(element, "entityref") is not none
}

fn condition_of(element: Element) -> Condition? {
  Condition.parse(try attribute(element, "condition"))
}

// Ignoring any of these would let passages into a manual with their conditions or choices
// unchecked.
fn unsupported(element: Element, is_root: Bool) -> Text? {
  if is_root and not is_docbook(element) { return "this isn't DocBook's namespace" }
  if element.name.namespace == xinclude_namespace and element.name.local == "include" {
    return "XInclude isn't supported, so merge the master into one file first"
  }

  if attribute(element, "condition", docbook_namespace) is not none {
    return "write the condition attribute without a prefix"
  }

  if element.attributes.first_where(each => is_capitalized_condition(each.name)) is some(found) {
    return "write the {found.name.written} attribute in lower case"
  }

  if attribute(element, "role") is some(role) and role.contains("choice:") and role.has(';') {
    return "a role attribute with a choice can't have a semicolon, so use a space"
  }

  for option in Option.all {
    if attribute(element, option.name) is some(value) {
      return "write condition=\"{option.name}={value}\" in place of a {option.name} attribute"
    }
  }

  none
}

fn is_capitalized_condition(name: Name) -> Bool {
  name.local != "condition"
    and name.local.equals_no_case_ascii("condition")
    and (name.namespace.is_empty() or name.namespace == docbook_namespace)
}

// DocBook 4 has no namespace.
pub fn is_docbook(element: Element) -> Bool {
  element.name.namespace == docbook_namespace or element.name.namespace.is_empty()
}

pub fn attribute(element: Element, local: Str, namespace: Str = "") -> Str? {
  from element
  claim if result is some(value) {
    any each in element.attributes {
      each.name.local == local and each.name.namespace == namespace and each.value == value
    }
  } else {
    every each in element.attributes {
      each.name.local != local or each.name.namespace != namespace
    }
  }

  found = try element.attributes.first_where(each => {
    each.name.local == local and each.name.namespace == namespace
  })

  found.value
}

pub spec fn has_role(passage: Passage, name: Str) -> Bool {
  :element(element) = passage.content else return false
  roles = attribute(element, "role") else return false
  any role in roles.words() { role == name }
}

pub fn roles_of(passage: Passage) -> List<Text> {
  claim every name: Text { result.has(name) == has_role(passage, name) }

  :element(element) = passage.content else return []
  roles = attribute(element, "role") else return []
  var names = List<Text>()
  for role in roles.words() { names.push(role) }
  names
}

pub fn id_of(element: Element) -> Str? {
  id = attribute(element, "id", xml_namespace)
  if id is none and is_docbook(element) { attribute(element, "id") } else { id }
}

// Names an element for a message, as in `step "release-brake"`.
pub fn Book.describe(self, at: Size) -> Text {
  :element(element) = @passages[at].content else return "text"
  if id_of(element) is some(id) { "{element.name.local} \"{id}\"" } else { element.name.local }
}

// Names an element in a message that's about another line.
pub fn Book.locate(self, at: Size) -> Text { "{@describe(at)} on line {@passages[at].line}" }

// Makes a sentence whose subject is the passage.
pub fn Book.remark(self, at: Size, predicate: Str) -> Remark {
  Remark { line: @passages[at].line, message: "{@describe(at)} {predicate}" }
}

pub spec fn is_element(content: Content, local: Str) -> Bool {
  content is :element(element)
    and element.name.local == local
    and element.name.namespace is "" | "http://docbook.org/ns/docbook"
}

pub fn Book.is_named(self, at: Size, local: Str) -> Bool {
  claim result == is_element(@passages[at].content, local)

  @passages[at].content is :element(element) and is_docbook(element) and element.name.local == local
}

pub spec fn names_type(passages: [Passage], option: Option, name: Str) -> Bool {
  opaque

  any passage in passages {
    passage.condition is some(condition) and condition.names(option, name)
  }
}

// The types that the book's conditions name for this option.
pub fn Book.named_types(self, option: Option) -> Set<Text> {
  claim every name: Text { result.has(name) == names_type(@passages, option, name) }

  var named = Set<Text>()
  for passage in @passages {
    if passage.condition is some(condition) { named.extend(condition.types_of(option)) }
  }

  named
}
