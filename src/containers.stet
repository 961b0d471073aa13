// Finds the lists and sections that a cut has emptied. These are called containers here. A
// container's *content* is what it holds besides its heading, whether or not that says anything.
import ./book { Book, Passage, is_docbook, is_element }
import ./standing { is_filler, standing_of }

// The root doesn't count, since it's never left out.
pub spec fn is_container(passage: Passage) -> Bool {
  passage.parent is not none
    and passage.content is :element(element)
    and is_element(passage.content, element.name.local)
    and (element.name.local is "itemizedlist" | "orderedlist" | "variablelist"
      or element.name.local is "chapter" | "appendix" | "section"
      or element.name.local is "sect1" | "sect2" | "sect3" | "sect4" | "sect5")
}

spec fn is_heading(passage: Passage) -> Bool {
  passage.content is :element(element)
    and is_element(passage.content, element.name.local)
    and (element.name.local is "title" | "subtitle" | "titleabbrev" | "indexterm"
      or element.name.local.ends_with("info"))
}

pub spec fn is_content(passage: Passage) -> Bool {
  opaque

  (passage.content is :element(_) and not is_heading(passage))
    or (passage.content is :text(text) and not text.is_blank())
}

pub spec fn is_content_of(passages: [Passage], container: Int, child: Int) -> Bool {
  outer = passages.get(container) else return false
  inner = passages.get(child) else return false
  is_container(outer) and inner.parent == container and is_content(inner)
}

// Whether the container applies and has content in the master, but all of that is cut or emptied.
pub spec fn is_emptied_container(passages: [Passage], applies: [Bool], at: Int) -> Bool {
  claim if result { passages.get(at) is some(passage) and is_container(passage) }
  decreases max(passages.size - at, 0)

  applies.get(at) == true
    and (any child in at + 1..passages.size { is_content_of(passages, at, child) })
    and every child in at + 1..passages.size {
      if is_content_of(passages, at, child) and applies.get(child) == true {
        is_emptied_container(passages, applies, child)
      }
    }
}

// For each passage, the positions of its content in the master. Only a container has any.
pub type Contents = List<List<Size>>

pub spec fn are_the_contents(passages: [Passage], contents: Contents) -> Bool {
  contents.size == passages.size and every at, children in contents {
    every child: Size { children.has(child) == is_content_of(passages, at, child) }
  }
}

pub fn find_contents(book: Book) -> Contents {
  claim are_the_contents(book.passages, result)

  var contents: Contents = List.filled(book.passages.size, [])
  for at, passage in book.passages {
    if passage.parent is some(parent)
        and can_be_left_out(book.passages[parent])
        and counts_as_content(passage) {
      contents[parent].push(at)
    }
  }

  contents
}

const container_names: List<Text> = [
  "itemizedlist", "orderedlist", "variablelist", "chapter", "appendix", "section", "sect1", "sect2",
  "sect3", "sect4", "sect5",
]

fn can_be_left_out(passage: Passage) -> Bool {
  claim result == is_container(passage)

  passage.parent is not none
    and passage.content is :element(element)
    and is_docbook(element)
    and container_names.has(element.name.local)
}

fn counts_as_content(passage: Passage) -> Bool {
  claim result == is_content(passage)

  if passage.content is :element(element) and is_docbook(element) {
    standing_of(element.name.local).is_content
  } else {
    not is_filler(passage.content)
  }
}

// `applies` says of each passage whether its own condition and all the enclosing ones hold.
pub fn find_emptied(book: Book, contents: Contents, applies: [Bool]) -> List<Bool> {
  proved require are_the_contents(book.passages, contents) and applies.size == book.passages.size
  claim result.size == applies.size
  claim every at, is_emptied in result {
    is_emptied == is_emptied_container(book.passages, applies, at)
  }

  // Going backward, a container's content is done before it is.
  var emptied = List.filled(book.passages.size, false)
  for at, children in reverse contents {
    emptied[at] = applies[at]
      and not children.is_empty()
      and children.all(child => not applies[child] or emptied[child])
  }

  emptied
}
