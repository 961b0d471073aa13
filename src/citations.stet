// Finds the citations that refer to a bibliography entry, by giving its abbreviation.
import unicode
import ./book { Passage, is_element }

// All the text inside the element, with its spacing collapsed.
fn wording(passages: [Passage], element: Size) -> Text {
  var text = ""
  for passage in passages[element + 1..] {
    if passage.parent is not some(parent) or parent < element { break }
    if passage.content is :text(piece) { text.add(piece) }
  }

  unicode.words(text).join(" ")
}

spec fn reads(passages: [Passage], at: Size, local: Str, text: Str) -> Bool {
  opaque

  at < passages.size <= Size.max_items()
    and is_element(passages[at].content, local)
    and wording(passages, at) returns _
    and wording(passages, at) == text
}

spec fn has_abbrev(passages: [Passage], entry: Size, abbrev: Str) -> Bool {
  opaque

  passages.get(entry) is some(passage)
    and (is_element(passage.content, "biblioentry") or is_element(passage.content, "bibliomixed"))
    and any child: Size {
      passages.get(child)?.parent == entry and reads(passages, child, "abbrev", abbrev)
    }
}

pub spec fn cites(passages: [Passage], source: Size, entry: Size) -> Bool {
  opaque

  any abbrev: Text {
    reads(passages, source, "citation", abbrev) and has_abbrev(passages, entry, abbrev)
  }
}
