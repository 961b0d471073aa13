// Finds the places where a step's number is printed, so that each manual can put its own there.
import unicode
import ./book { Book, Remark, attribute, id_of }
import ./numbering { number_steps }
import ./references { Reference, destinations_of }

// The step's number goes between `before` and `after`.
pub data Mention { step: Size, before: Text, after: Text }

// The key is the position of a link that has no text, or else of the link's text.
pub fn find_mentions(book: Book, references: [Reference]) -> Map<Size, Mention> {
  master_numbers = number_steps(book, List.filled(book.passages.size, true))
  var mentions = Map<Size, Mention>()
  for reference in references {
    if not is_link_to_step(book, reference) { continue }

    link = reference.source
    step = reference.target
    if book.passages.get(link + 1)?.parent != link {
      mentions[link] = Mention { step, before: "Step ", after: "" }
    } else if book.passages[link + 1].content is :text(text)
        and book.passages.get(link + 2)?.parent != link
        and step_number_in(text, master_numbers[step].label) is some(number) {
      mentions[link + 1] = Mention { step, before: text[..number.start], after: text[number.end..] }
    }
  }

  mentions
}

// A link with an `endterm` takes its text from there. One that names a step in another attribute,
// such as `annotations`, doesn't lead to it.
fn is_link_to_step(book: Book, reference: Reference) -> Bool {
  book.passages[reference.target].kind == :step
    and ["xref", "link", "ulink"].any(name => book.is_named(reference.source, name))
    and book.passages[reference.source].content is :element(element)
    and attribute(element, "endterm") is none
    and book.passages[reference.target].content is :element(step)
    and id_of(step) is some(id)
    and destinations_of(element).has(id)
}

// Replacing a torque or a voltage would be far worse than leaving a stale number, so this only
// accepts a number that can't be anything but the step's.
fn step_number_in(text: Str, master_label: Str) -> Span? {
  [number] = numbers_in(text) else return none
  is_named = last_word(text[..number.start]) == "step" and not text[number.end..].starts_with("(")
  if is_named or text.trim() == master_label { number } else { none }
}

// Lists the text that seems to give a step's number, but that can't be updated.
pub fn find_fixed_numbers(
  book: Book,
  references: [Reference],
  mentions: Map<Size, Mention>,
) -> List<Remark> {
  var in_link =
    Set.of(references.filter(each => is_link_to_step(book, each)).map(each => each.source))
  var remarks = List<Remark>()
  for at, passage in book.passages {
    if passage.parent is some(parent) and in_link.has(parent) { in_link.add(at) }
    :text(text) = passage.content else continue
    if mentions.has(at) { continue }

    var line = passage.line, done = 0
    for number in numbers_in(text) {
      before = text[done..number.start]
      line += before.count("\n")
      done = number.end
      if in_link.has(at) or last_word(before) is "step" | "steps" {
        remarks.push(Remark {
          line,
          message: "the number {text[number.start..number.end]} is printed as it's typed",
        })
      }
    }
  }

  remarks
}

type Span { start: Size, end: Size }

const digits = ascii_set("0123456789")
const letters = ascii_set_where(c => c is 'a'..='z' | 'A'..='Z')
const letters_and_digits = ascii_set_where(c => c is 'a'..='z' | 'A'..='Z' | '0'..='9')

// Finds words such as 3, 3a and 3.a.ii.
fn numbers_in(text: Str) -> List<Span> {
  var spans = List<Span>(), end = 0
  while text[end..].find_in(digits) is some(offset) {
    start = end + offset
    end = text.bytes.skip(start, letters_and_digits)
    while text.get(end) == '.'
        and text.get(end + 1) is some(next)
        and letters_and_digits.has(next) {
      end = text.bytes.skip(end + 1, letters_and_digits)
    }

    spans.push(Span { start, end })
  }

  spans
}

// In lower case. Typesetters often put a no-break space before a number.
fn last_word(text: Str) -> Text {
  trimmed = unicode.trim(text)
  start = if trimmed.bytes.find_last_where(c => not letters.has(c)) is some(at) {
    at + 1
  } else {
    0
  }

  trimmed[start..].lower_ascii()
}
