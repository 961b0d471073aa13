// Finds the places where a step's number is printed, so that each manual can put its own there.
import ./book { Book, Passage, attribute, id_of, is_element }
import ./numbering { label_of, number_steps }
import ./references { Reference, are_the_references, destinations_of, leads_to }
import ./scanning {
  Span, is_number, is_spelled_like_label, letters_in, numbers_in, says_only_step, trailing_letters,
}

// The step's number goes between `before` and `after`.
pub data Mention { step: Size, before: Text, after: Text }

pub spec fn links_to_step(passages: [Passage], link: Int, step: Int) -> Bool {
  content = passages.get(link)?.content else return false
  target = passages.get(step) else return false
  (is_element(content, "xref") or is_element(content, "link") or is_element(content, "ulink"))
    and content is :element(element)
    and attribute(element, "endterm") is none
    and not (is_element(content, "xref") and attribute(element, "xrefstyle") is not none)
    and target.kind == :step
    and target.content is :element(step_element)
    and id_of(step_element) is some(id)
    and leads_to(element, id)
}

spec fn holds_nothing(passages: [Passage], link: Int) -> Bool {
  every passage in passages { passage.parent != link }
}

// An empty link gains the words "Step N". In a link's own text, only a number is replaced.
spec fn is_right(passages: [Passage], at: Int, mention: Mention) -> Bool {
  passage = passages.get(at) else return false
  match passage.content {
    :element(_) => links_to_step(passages, at, mention.step)
      and holds_nothing(passages, at)
      and mention.before == "Step "
      and mention.after == ""
    :text(text) => passage.parent is some(link)
      and links_to_step(passages, link, mention.step)
      and text.starts_with(mention.before)
      and text.ends_with(mention.after)
      and is_number(text.bytes, mention.before.size, text.size - mention.after.size)
      and may_be_replaced(passages, text, mention)
    :instruction(_) => false
  }
}

// Among other words, any number but the step's own in the master may be a voltage or a count.
spec fn may_be_replaced(passages: [Passage], text: Str, mention: Mention) -> Bool {
  text.bytes[mention.before.size..text.size - mention.after.size]
      == label_of(passages, List.filled(passages.size, true), mention.step)
    or every side in [mention.before, mention.after] {
      says_only_step(side) returns _ and says_only_step(side)
    }
}

// This doesn't say which of the numbers that are typed in links have a mention.
pub spec fn are_the_mentions(passages: [Passage], mentions: Map<Size, Mention>) -> Bool {
  opaque

  (every at, mention in mentions { is_right(passages, at, mention) })
    and every link: Size, step: Size {
      if links_to_step(passages, link, step) and holds_nothing(passages, link) {
        mentions.has(link)
      }
    }
}

// The key is the position of a link that has no text, or else of the link's text.
pub fn find_mentions(book: Book, references: [Reference]) -> Map<Size, Mention> {
  proved require are_the_references(book.passages, references)
  claim are_the_mentions(book.passages, result)

  master_numbers = number_steps(book, List.filled(book.passages.size, true))
  divided = steps_with_substeps(book)
  var mentions = Map<Size, Mention>()
  for done, reference in references {
    invariant every at, mention in mentions { is_right(book.passages, at, mention) }
    invariant every earlier in references[..done] {
      if links_to_step(book.passages, earlier.source, earlier.target)
          and holds_nothing(book.passages, earlier.source) {
        mentions.has(earlier.source)
      }
    }

    if not is_link_to_step(book, reference) { continue }

    link = reference.source
    step = reference.target
    if book.passages.get(link + 1)?.parent != link {
      mentions[link] = Mention { step, before: "Step ", after: "" }
    } else if book.passages[link + 1].content is :text(text)
        and book.passages.get(link + 2)?.parent != link
        and step_number_in(text, master_numbers[step].label, divided.has(step)) is some(number) {
      mentions[link + 1] = Mention { step, before: text[..number.start], after: text[number.end..] }
    }
  }

  prove every link: Size, step: Size {
    if links_to_step(book.passages, link, step) {
      references.has(Reference { source: link, target: step })
    }
  }

  mentions
}

// A link with an `endterm` takes its text from there, and an xref's style may ask for a page. One
// that names a step in another attribute, such as `annotations`, doesn't lead to it.
pub fn is_link_to_step(book: Book, reference: Reference) -> Bool {
  claim result == links_to_step(book.passages, reference.source, reference.target)

  book.passages[reference.target].kind == :step
    and ["xref", "link", "ulink"].any(name => book.is_named(reference.source, name))
    and book.passages[reference.source].content is :element(element)
    and attribute(element, "endterm") is none
    and (attribute(element, "xrefstyle") is none or not book.is_named(reference.source, "xref"))
    and book.passages[reference.target].content is :element(step)
    and id_of(step) is some(id)
    and destinations_of(element).has(id)
}

// The substeps of a step's alternatives count too, since they're numbered as its own would be.
fn steps_with_substeps(book: Book) -> Set<Size> {
  var owners = Set<Size>()
  for passage in book.passages {
    if passage.kind != :substeps { continue }

    var owner = passage.parent
    while owner is some(step) and owners.add(step) {
      list = book.passages[step].parent else break
      if not book.is_named(list, "stepalternatives") { break }
      owner = book.passages[list].parent
    }
  }

  owners
}

// A link's text, cut around its only number.
type LinkText { before: Str, number: Str, after: Str }

// Finds the number to update in a link's text. Replacing a torque or a voltage would be far worse
// than leaving a stale number, so a number that isn't the step's in the master has more to show.
// It's still a guess: "Repeat this step 2 times" for step 2 passes, and so does a bare "step 24V".
fn step_number_in(text: Str, master_label: Str, has_substeps: Bool) -> Span? {
  claim if result is some(span) { is_number(text.bytes, span.start, span.end) }

  [span] = numbers_in(text) else return none
  link = LinkText {
    before: text[..span.start],
    number: text[span.start..span.end],
    after: text[span.end..],
  }

  is_the_steps = if link.number == master_label {
    link.gives_current_number(has_substeps)
  } else {
    link.gives_stale_number()
  }

  if is_the_steps { span } else { none }
}

// The step's own number counts if it's the whole text, or follows "step" and ends there. It also
// ends in "step 2 a second time", unless the letter could be a substep's.
fn LinkText.gives_current_number(self, has_substeps: Bool) -> Bool {
  if @before.trim().is_empty() and @after.trim().is_empty() { return true }
  @follows_step()
    and (not runs_on(@after) or (starts_with_lone_letter(@after) and not has_substeps))
}

// Any other number has to follow "step" and end there too, in a link with no other word.
fn LinkText.gives_stale_number(self) -> Bool {
  @follows_step()
    and not runs_on(@after)
    and is_spelled_like_label(@number)
    and says_only_step(@before)
    and says_only_step(@after)
}

fn LinkText.follows_step(self) -> Bool { trailing_letters(@before) == "step" }

// Whether more of a number follows, as in "2 (b)" and "2.a–c", or its unit, as in "24 V".
fn runs_on(after: Str) -> Bool {
  if after.starts_with("(") { return true }
  next = letters_in(after).first() else return false
  after[..next.start].chars.all(c => c.is_space() or c is '(' | '[' | '/' | '-' | '‐'..='—')
}

// After a space, as in "step 2 a second time".
fn starts_with_lone_letter(after: Str) -> Bool {
  next = letters_in(after).first() else return false
  next.end == next.start + 1 and after[..next.start].chars.all(c => c.is_space())
}
