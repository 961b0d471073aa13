// Finds the citations that refer to a bibliography entry, by giving its abbreviation.
import unicode
import ./book { Book, Passage, is_docbook, is_element }
import ./references { Reference }
import ./standing { standing_of }
import ./xml_reader { Content }

// The positions of the entries that have each abbreviation.
pub type Entries = Map<Text, List<Size>>

// The reference's target is the first entry that has the abbreviation.
pub data Citation { reference: Reference, abbrev: Text }

// The text that the element prints, with its spacing collapsed.
fn wording(passages: [Passage], element: Size) -> Text {
  var text = "", skipped: Size? = none
  for at in element + 1..passages.size {
    parent = passages[at].parent else break
    if parent < element { break }
    if skipped is some(outer) and parent >= outer { continue }

    content = passages[at].content
    skipped = if is_passed_over(content) { at } else { none }
    if content is :text(piece) { text.add(piece) }
  }

  unicode.words(text).join(" ")
}

fn is_passed_over(content: Content) -> Bool {
  content is :element(element)
    and is_docbook(element)
    and not standing_of(element.name.local).is_wording
}

// Any real book meets the limit on its size, which `wording` needs as ordinary code.
spec fn reads(passages: [Passage], at: Size, local: Str, text: Str) -> Bool {
  opaque

  at < passages.size <= Size.max_items()
    and is_element(passages[at].content, local)
    and wording(passages, at) returns _
    and wording(passages, at) == text
}

spec fn labels(passages: [Passage], child: Size, entry: Size, abbrev: Str) -> Bool {
  passages.get(entry) is some(passage)
    and (is_element(passage.content, "biblioentry") or is_element(passage.content, "bibliomixed"))
    and passages.get(child)?.parent == entry
    and reads(passages, child, "abbrev", abbrev)
}

spec fn has_abbrev(passages: [Passage], entry: Size, abbrev: Str) -> Bool {
  opaque

  any child in 0..passages.size { labels(passages, child, entry, abbrev) }
}

pub spec fn cites(passages: [Passage], source: Size, entry: Size) -> Bool {
  opaque

  any abbrev: Text {
    reads(passages, source, "citation", abbrev) and has_abbrev(passages, entry, abbrev)
  }
}

pub spec fn cites_first(passages: [Passage], source: Size, entry: Size) -> Bool {
  cites(passages, source, entry) and every other: Size {
    if cites(passages, source, other) { entry <= other }
  }
}

pub spec fn are_the_entries(passages: [Passage], entries: Entries) -> Bool {
  every abbrev: Text, entry: Size {
    (entries.get(abbrev) is some(group) and group.has(entry)) == has_abbrev(passages, entry, abbrev)
  }
}

pub spec fn is_right(passages: [Passage], citation: Citation) -> Bool {
  reads(passages, citation.reference.source, "citation", citation.abbrev)
    and cites_first(passages, citation.reference.source, citation.reference.target)
}

pub spec fn are_the_citations(passages: [Passage], citations: [Citation]) -> Bool {
  (every citation in citations { is_right(passages, citation) })
    and every source: Size, entry: Size {
      if cites(passages, source, entry) {
        any citation in citations { citation.reference.source == source }
      }
    }
}

pub fn find_entries(book: Book) -> Entries {
  claim are_the_entries(book.passages, result)

  var entries = Map<Text, List<Size>>()
  for at, passage in book.passages {
    invariant every abbrev: Text, entry: Size {
      (entries.get(abbrev) is some(group) and group.has(entry))
        == any done in 0..at { labels(book.passages, done, entry, abbrev) }
    }

    if book.is_named(at, "abbrev")
        and passage.parent is some(entry)
        and (book.is_named(entry, "biblioentry") or book.is_named(entry, "bibliomixed")) {
      entries.get_or_insert(wording(book.passages, at), []).push(entry)
    }
  }

  entries
}

pub fn find_citations(book: Book, entries: Entries) -> List<Citation> {
  proved require are_the_entries(book.passages, entries)
  claim are_the_citations(book.passages, result)

  var citations = List<Citation>()
  for source in 0..book.passages.size {
    invariant every citation in citations { is_right(book.passages, citation) }
    invariant every done: Size, entry: Size {
      if done < source and cites(book.passages, done, entry) {
        any citation in citations { citation.reference.source == done }
      }
    }

    if not book.is_named(source, "citation") { continue }

    abbrev = wording(book.passages, source)
    group = entries.get(abbrev) else continue
    target = group.min() else continue
    citations.push(Citation { reference: Reference { source, target }, abbrev })
  }

  citations
}
