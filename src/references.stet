// Finds the master's cross-references.
import ./book { Book, Remark, attribute, id_of, is_docbook }
import ./xml_reader { Element }

const xlink_namespace = "http://www.w3.org/1999/xlink"

// The attributes of DocBook that hold an id, or several with spaces between them.
const id_attributes: List<Text> = [
  "linkend", "linkends", "endterm", "otherterm", "arearefs", "startref", "zone", "annotations",
  "annotates",
]

// Both are positions of passages.
pub data Reference { source: Size, target: Size }

// A reference to nothing is a flaw even where no order prints it, since it may be the misspelled
// link between a step and its warning.
pub fn find_references(book: Book, edit flaws: List<Remark>) -> List<Reference> {
  positions = positions_by_id(book, edit flaws)
  var references = List<Reference>()
  for source, passage in book.passages {
    :element(element) = passage.content else continue
    if not is_docbook(element) { continue }

    if leads_to_another_document(element) {
      flaws.push(book.remark(source, "points outside the manual"))
    }

    for id in ids_named_by(element) {
      if positions.get(id) is some(target) {
        references.push(Reference { source, target })
      } else {
        flaws.push(Remark { line: passage.line, message: "nothing has the id \"{id}\"" })
      }
    }
  }

  references
}

fn positions_by_id(book: Book, edit flaws: List<Remark>) -> Map<Text, Size> {
  var positions = Map<Text, Size>()
  for at, passage in book.passages {
    :element(element) = passage.content else continue
    id = id_of(element) else continue
    if positions.get(id) is some(first) {
      message = "the id \"{id}\" is also on line {book.passages[first].line}"
      flaws.push(Remark { line: passage.line, message })
    } else {
      positions[id] = at
    }
  }

  positions
}

fn ids_named_by(element: Element) -> List<Text> {
  var ids = List<Text>()
  for name in id_attributes {
    value = attribute(element, name) else continue
    if value.is_blank() { ids.push_unique("") }
    for id in value.words() { ids.push_unique(id) }
  }

  if address_of(element)?.strip_prefix("#") is some(id) { ids.push_unique(id) }
  ids
}

// DocBook 4 has `ulink url` where DocBook 5 has `xlink:href`.
fn address_of(element: Element) -> Str? {
  attribute(element, "href", xlink_namespace) else attribute(element, "url")
}

// A web or mail address is something for the reader to type, and not a cross-reference.
fn leads_to_another_document(element: Element) -> Bool {
  if element.name.local == "olink" { return true }
  address = address_of(element) else return false
  not ["#", "http:", "https:", "mailto:", "tel:"].any(
    start => address.lower_ascii().starts_with(start)
  )
}
