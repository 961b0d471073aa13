// Finds the master's cross-references.
import ./book { Book, Remark, attribute, id_of, is_docbook }
import ./xml_reader { Element }

const xlink_namespace = "http://www.w3.org/1999/xlink"

// Besides `linkend`, these attributes of DocBook hold an id, or several with spaces between them.
const id_attributes: List<Text> = [
  "linkends", "endterm", "otherterm", "arearefs", "startref", "zone", "annotations",
  "annotates",
]

// Both are positions of passages.
pub data Reference { source: Size, target: Size }

// A reference to nothing is a flaw even where no order prints it, since it may be the misspelled
// link between a step and its warning.
pub fn find_references(book: Book, edit flaws: List<Remark>) -> List<Reference> {
  positions = positions_by_id(book, edit flaws)
  var references = List<Reference>()
  for source, passage in book.passages {
    :element(element) = passage.content else continue
    if not is_docbook(element) { continue }

    if leads_to_another_document(element) {
      flaws.push(book.remark(source, "points outside the manual"))
    }

    if destinations_of(element).size > 1 {
      flaws.push(book.remark(source, "points to more than one place"))
    }

    for id in ids_named_by(element) {
      if positions.get(id) is some(target) {
        references.push(Reference { source, target })
      } else {
        flaws.push(Remark { line: passage.line, message: "nothing has the id \"{id}\"" })
      }
    }
  }

  references
}

fn positions_by_id(book: Book, edit flaws: List<Remark>) -> Map<Text, Size> {
  var positions = Map<Text, Size>()
  for at, passage in book.passages {
    :element(element) = passage.content else continue
    id = id_of(element) else continue
    if positions.get(id) is some(first) {
      message = "the id \"{id}\" is also on line {book.passages[first].line}"
      flaws.push(Remark { line: passage.line, message })
    } else {
      positions[id] = at
    }
  }

  positions
}

// The ids that a reader who follows the link is sent to.
pub fn destinations_of(element: Element) -> List<Text> {
  var ids = List<Text>()
  add_ids(edit ids, attribute(element, "linkend"))
  for address in addresses_of(element) {
    if address?.strip_prefix("#") is some(id) { ids.push_unique(id) }
  }

  ids
}

fn ids_named_by(element: Element) -> List<Text> {
  var ids = destinations_of(element)
  for name in id_attributes { add_ids(edit ids, attribute(element, name)) }
  ids
}

fn add_ids(edit ids: List<Text>, listed: Str?) {
  value = listed else return
  if value.is_blank() { ids.push_unique("") }
  for id in value.words() { ids.push_unique(id) }
}

// DocBook 4 has `ulink url` where DocBook 5 has `xlink:href`.
fn addresses_of(element: Element) -> [Str?; 2] {
  [attribute(element, "href", xlink_namespace), attribute(element, "url")]
}

// A web or mail address is something for the reader to type, and not a cross-reference.
fn leads_to_another_document(element: Element) -> Bool {
  element.name.local == "olink" or addresses_of(element).any(found => {
    address = found else return false
    not ["#", "http:", "https:", "mailto:", "tel:"].any(
      start => address.lower_ascii().starts_with(start)
    )
  })
}
