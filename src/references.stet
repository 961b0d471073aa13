// Finds the master's cross-references.
import ./book { Book, Passage, Remark, attribute, id_of, is_docbook }
import ./xml_reader { Element }

const xlink_namespace = "http://www.w3.org/1999/xlink"

// Besides `linkend`, these attributes of DocBook hold an id, or several with spaces between them.
const id_attributes: List<Text> = [
  "linkends", "endterm", "otherterm", "arearefs", "startref", "zone", "annotations",
  "annotates",
]

// Both are positions of passages.
pub data Reference { source: Size, target: Size }

// A blank attribute names the empty id, so that it's refused and not skipped.
pub spec fn lists_id(listed: Str?, id: Str) -> Bool {
  value = listed else return false
  (value.is_blank() and id.is_empty()) or any word in value.words() { word == id }
}

pub spec fn leads_to(element: Element, id: Str) -> Bool {
  lists_id(attribute(element, "linkend"), id)
    or attribute(element, "href", xlink_namespace)?.strip_prefix("#") == id
    or attribute(element, "url")?.strip_prefix("#") == id
}

pub spec fn names_id(passage: Passage, id: Str) -> Bool {
  opaque

  :element(element) = passage.content else return false
  is_docbook(element)
    and (leads_to(element, id)
      or any name in id_attributes { lists_id(attribute(element, name), id) })
}

pub spec fn has_id(passage: Passage, id: Str) -> Bool {
  passage.content is :element(element) and id_of(element) == id
}

// Whether the markup at one position names the id of the element at another.
pub spec fn refers(passages: [Passage], source: Int, target: Int) -> Bool {
  passages.get(source) is some(referrer)
    and passages.get(target)?.content is some(:element(element))
    and id_of(element) is some(id)
    and names_id(referrer, id)
}

pub spec fn are_the_references(passages: [Passage], references: [Reference]) -> Bool {
  every reference: Reference {
    references.has(reference) == refers(passages, reference.source, reference.target)
  }
}

pub spec fn ids_are_unique(passages: [Passage]) -> Bool {
  every first in 0..passages.size {
    every second in 0..first {
      every id: Text {
        not (has_id(passages[first], id) and has_id(passages[second], id))
      }
    }
  }
}

pub spec fn named_ids_exist(passages: [Passage]) -> Bool {
  every passage in passages {
    every id: Text {
      if names_id(passage, id) {
        any target in passages { has_id(target, id) }
      }
    }
  }
}

pub spec fn has_one_destination(passage: Passage) -> Bool {
  :element(element) = passage.content else return true
  not is_docbook(element) or every first: Text, second: Text {
    if leads_to(element, first) and leads_to(element, second) { first == second }
  }
}

// A reference to nothing is a flaw even where no order prints it, since it may be the misspelled
// link between a step and its warning.
pub fn find_references(book: Book, edit flaws: List<Remark>) -> List<Reference> {
  claim flaws.size >= old flaws.size
  claim if flaws.is_empty() { are_the_references(book.passages, result) }
  claim if flaws.is_empty() {
    ids_are_unique(book.passages) and named_ids_exist(book.passages)
  }

  claim if flaws.is_empty() {
    every passage in book.passages { has_one_destination(passage) }
  }

  positions = positions_by_id(book, edit flaws)
  var references = List<Reference>()
  for source, passage in book.passages {
    invariant every reference: Reference {
      if flaws.is_empty() {
        references.has(reference)
          == (reference.source < source
            and refers(book.passages, reference.source, reference.target))
      }
    }

    invariant every done in 0..source {
      every id: Text {
        if flaws.is_empty() and names_id(book.passages[done], id) { positions.has(id) }
      }
    }

    invariant every done in 0..source {
      if flaws.is_empty() { has_one_destination(book.passages[done]) }
    }

    :element(element) = passage.content else continue
    if not is_docbook(element) { continue }

    if leads_to_another_document(element) {
      flaws.push(book.remark(source, "points outside the manual"))
    }

    if destinations_of(element).size > 1 {
      flaws.push(book.remark(source, "points to more than one place"))
    }

    spec before = references
    ids = ids_named_by(element)
    for done, id in ids {
      invariant every nth in 0..done {
        if flaws.is_empty() { positions.has(ids[nth]) }
      }

      invariant every reference: Reference {
        references.has(reference)
          == (before.has(reference)
            or (reference.source == source
              and any nth in 0..done { positions.get(ids[nth]) == reference.target }))
      }

      if positions.get(id) is some(target) {
        references.push(Reference { source, target })
      } else {
        flaws.push(Remark { line: passage.line, message: "nothing has the id \"{id}\"" })
      }
    }
  }

  references
}

fn positions_by_id(book: Book, edit flaws: List<Remark>) -> Map<Text, Size> {
  claim flaws.size >= old flaws.size
  claim every id, at in result { at < book.passages.size and has_id(book.passages[at], id) }
  claim every at, passage in book.passages {
    if flaws.is_empty() and passage.content is :element(element) and id_of(element) is some(id) {
      result.get(id) == at
    }
  }

  var positions = Map<Text, Size>()
  for at, passage in book.passages {
    :element(element) = passage.content else continue
    id = id_of(element) else continue
    if positions.get(id) is some(first) {
      message = "the id \"{id}\" is also on line {book.passages[first].line}"
      flaws.push(Remark { line: passage.line, message })
    } else {
      positions[id] = at
    }
  }

  positions
}

// The ids that a reader who follows the link is sent to.
pub fn destinations_of(element: Element) -> List<Text> {
  claim every id: Text { result.has(id) == leads_to(element, id) }

  var ids = List<Text>()
  add_ids(edit ids, attribute(element, "linkend"))
  for address in addresses_of(element) {
    if address?.strip_prefix("#") is some(id) { ids.push_unique(id) }
  }

  ids
}

fn ids_named_by(element: Element) -> List<Text> {
  claim every id: Text {
    result.has(id)
      == (leads_to(element, id)
        or any name in id_attributes { lists_id(attribute(element, name), id) })
  }

  var ids = destinations_of(element)
  for name in id_attributes { add_ids(edit ids, attribute(element, name)) }
  ids
}

fn add_ids(edit ids: List<Text>, listed: Str?) {
  claim every id: Text { ids.has(id) == ((old ids).has(id) or lists_id(listed, id)) }

  value = listed else return
  if value.is_blank() { ids.push_unique("") }
  for id in value.words() { ids.push_unique(id) }
}

// DocBook 4 has `ulink url` where DocBook 5 has `xlink:href`.
fn addresses_of(element: Element) -> [Str?; 2] {
  [attribute(element, "href", xlink_namespace), attribute(element, "url")]
}

// A web or mail address is something for the reader to type, and not a cross-reference.
fn leads_to_another_document(element: Element) -> Bool {
  element.name.local == "olink" or addresses_of(element).any(found => {
    address = found else return false
    not ["#", "http:", "https:", "mailto:", "tel:"].any(
      start => address.lower_ascii().starts_with(start)
    )
  })
}
