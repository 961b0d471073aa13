// Finds the places where a step's number is printed, so that each manual can put its own there.
import unicode
import ./book { Book, Passage, Remark, attribute, id_of, is_element }
import ./numbering { number_steps }
import ./references { Reference, are_the_references, destinations_of, leads_to }

// The step's number goes between `before` and `after`.
pub data Mention { step: Size, before: Text, after: Text }

pub spec fn links_to_step(passages: [Passage], link: Int, step: Int) -> Bool {
  content = passages.get(link)?.content else return false
  target = passages.get(step) else return false
  (is_element(content, "xref") or is_element(content, "link") or is_element(content, "ulink"))
    and content is :element(element)
    and attribute(element, "endterm") is none
    and target.kind == :step
    and target.content is :element(step_element)
    and id_of(step_element) is some(id)
    and leads_to(element, id)
}

spec fn holds_nothing(passages: [Passage], link: Int) -> Bool {
  every passage in passages { passage.parent != link }
}

// An empty link gains the words "Step N". In a link's own text, only a number is replaced.
spec fn is_right(passages: [Passage], at: Int, mention: Mention) -> Bool {
  passage = passages.get(at) else return false
  match passage.content {
    :element(_) => links_to_step(passages, at, mention.step)
      and holds_nothing(passages, at)
      and mention.before == "Step "
      and mention.after == ""
    :text(text) => passage.parent is some(link)
      and links_to_step(passages, link, mention.step)
      and text.starts_with(mention.before)
      and text.ends_with(mention.after)
      and is_number(text.bytes, mention.before.size, text.size - mention.after.size)
    :instruction(_) => false
  }
}

spec fn is_number(text: [u8], start: Int, end: Int) -> Bool {
  0 <= start < end <= text.size
    and text[start] is '0'..='9'
    and every at in start..end { text[at] is '0'..='9' | 'a'..='z' | 'A'..='Z' | '.' }
}

// This doesn't say which of the numbers that are typed in links have a mention.
pub spec fn are_the_mentions(passages: [Passage], mentions: Map<Size, Mention>) -> Bool {
  opaque

  (every at, mention in mentions { is_right(passages, at, mention) })
    and every link: Size, step: Size {
      if links_to_step(passages, link, step) and holds_nothing(passages, link) {
        mentions.has(link)
      }
    }
}

// The key is the position of a link that has no text, or else of the link's text.
pub fn find_mentions(book: Book, references: [Reference]) -> Map<Size, Mention> {
  proved require are_the_references(book.passages, references)
  claim are_the_mentions(book.passages, result)

  master_numbers = number_steps(book, List.filled(book.passages.size, true))
  var mentions = Map<Size, Mention>()
  for done, reference in references {
    invariant every at, mention in mentions { is_right(book.passages, at, mention) }
    invariant every earlier in references[..done] {
      if links_to_step(book.passages, earlier.source, earlier.target)
          and holds_nothing(book.passages, earlier.source) {
        mentions.has(earlier.source)
      }
    }

    if not is_link_to_step(book, reference) { continue }

    link = reference.source
    step = reference.target
    if book.passages.get(link + 1)?.parent != link {
      mentions[link] = Mention { step, before: "Step ", after: "" }
    } else if book.passages[link + 1].content is :text(text)
        and book.passages.get(link + 2)?.parent != link
        and step_number_in(text, master_numbers[step].label) is some(number) {
      mentions[link + 1] = Mention { step, before: text[..number.start], after: text[number.end..] }
    }
  }

  prove every link: Size, step: Size {
    if links_to_step(book.passages, link, step) {
      references.has(Reference { source: link, target: step })
    }
  }

  mentions
}

// A link with an `endterm` takes its text from there. One that names a step in another attribute,
// such as `annotations`, doesn't lead to it.
fn is_link_to_step(book: Book, reference: Reference) -> Bool {
  claim result == links_to_step(book.passages, reference.source, reference.target)

  book.passages[reference.target].kind == :step
    and ["xref", "link", "ulink"].any(name => book.is_named(reference.source, name))
    and book.passages[reference.source].content is :element(element)
    and attribute(element, "endterm") is none
    and book.passages[reference.target].content is :element(step)
    and id_of(step) is some(id)
    and destinations_of(element).has(id)
}

// Replacing a torque or a voltage would be far worse than leaving a stale number, so this only
// accepts a number that can't be anything but the step's.
fn step_number_in(text: Str, master_label: Str) -> Span? {
  claim if result is some(span) { is_number(text.bytes, span.start, span.end) }

  [number] = numbers_in(text) else return none
  typed = text[number.start..number.end]
  if typed != master_label and has_word(typed) { return none }

  is_named = last_word(text[..number.start]) == "step" and not text[number.end..].starts_with("(")
  if is_named or text.trim() == master_label { number } else { none }
}

// As in "2nd", or in "2.Then" with its space missing. Replacing those would lose the word.
fn has_word(typed: Str) -> Bool {
  typed.lower_ascii()
    .split_in(digits_and_dot)
    .any(run => run.size > 1 and not run.bytes.all(letter => letter is 'i' | 'v' | 'x'))
}

// Lists the text that seems to give a step's number, but that can't be updated.
pub fn find_fixed_numbers(
  book: Book,
  references: [Reference],
  mentions: Map<Size, Mention>,
) -> List<Remark> {
  var in_link =
    Set.of(references.filter(each => is_link_to_step(book, each)).map(each => each.source))
  var remarks = List<Remark>()
  for at, passage in book.passages {
    if passage.parent is some(parent) and in_link.has(parent) { in_link.add(at) }
    :text(text) = passage.content else continue
    if mentions.has(at) { continue }

    var line = passage.line, done = 0
    for number in numbers_in(text) {
      before = text[done..number.start]
      line += before.count("\n")
      done = number.end
      if in_link.has(at) or last_word(before) is "step" | "steps" {
        remarks.push(Remark {
          line,
          message: "the number {text[number.start..number.end]} is printed as it's typed",
        })
      }
    }
  }

  remarks
}

type Span { start: Size, end: Size }

const digits = ascii_set("0123456789")
const digits_and_dot = ascii_set("0123456789.")
const letters = ascii_set_where(c => c is 'a'..='z' | 'A'..='Z')
const letters_and_digits = ascii_set_where(c => c is 'a'..='z' | 'A'..='Z' | '0'..='9')

// Finds words such as 3, 3a and 3.a.ii.
fn numbers_in(text: Str) -> List<Span> {
  claim every span in result { is_number(text.bytes, span.start, span.end) }

  var spans = List<Span>(), end = 0
  while text[end..].find_in(digits) is some(offset) {
    start = end + offset
    end = text.bytes.skip(start, letters_and_digits)
    while text.get(end) == '.'
        and text.get(end + 1) is some(next)
        and letters_and_digits.has(next) {
      end = text.bytes.skip(end + 1, letters_and_digits)
    }

    spans.push(Span { start, end })
  }

  spans
}

// In lower case. Typesetters often put a no-break space before a number.
fn last_word(text: Str) -> Text {
  trimmed = unicode.trim(text)
  start = if trimmed.bytes.find_last_where(c => not letters.has(c)) is some(at) {
    at + 1
  } else {
    0
  }

  trimmed[start..].lower_ascii()
}
