// Finds the places where a step's number is printed, so that each manual can put its own there.
import unicode
import ./book { Book, Passage, Remark, attribute, id_of, is_element }
import ./numbering { label_of, number_steps }
import ./references { Reference, are_the_references, destinations_of, leads_to }

// The step's number goes between `before` and `after`.
pub data Mention { step: Size, before: Text, after: Text }

pub spec fn links_to_step(passages: [Passage], link: Int, step: Int) -> Bool {
  content = passages.get(link)?.content else return false
  target = passages.get(step) else return false
  (is_element(content, "xref") or is_element(content, "link") or is_element(content, "ulink"))
    and content is :element(element)
    and attribute(element, "endterm") is none
    and not (is_element(content, "xref") and attribute(element, "xrefstyle") is not none)
    and target.kind == :step
    and target.content is :element(step_element)
    and id_of(step_element) is some(id)
    and leads_to(element, id)
}

spec fn holds_nothing(passages: [Passage], link: Int) -> Bool {
  every passage in passages { passage.parent != link }
}

// An empty link gains the words "Step N". In a link's own text, only a number is replaced.
spec fn is_right(passages: [Passage], at: Int, mention: Mention) -> Bool {
  passage = passages.get(at) else return false
  match passage.content {
    :element(_) => links_to_step(passages, at, mention.step)
      and holds_nothing(passages, at)
      and mention.before == "Step "
      and mention.after == ""
    :text(text) => passage.parent is some(link)
      and links_to_step(passages, link, mention.step)
      and text.starts_with(mention.before)
      and text.ends_with(mention.after)
      and is_number(text.bytes, mention.before.size, text.size - mention.after.size)
      and is_surely_the_steps(passages, text, mention)
    :instruction(_) => false
  }
}

// Among other words, any number but the step's own in the master may be a voltage or a count.
spec fn is_surely_the_steps(passages: [Passage], text: Str, mention: Mention) -> Bool {
  text.bytes[mention.before.size..text.size - mention.after.size]
      == label_of(passages, List.filled(passages.size, true), mention.step)
    or every side in [mention.before, mention.after] {
      says_only_step(side) returns _ and says_only_step(side)
    }
}

spec fn is_number(text: [u8], start: Int, end: Int) -> Bool {
  0 <= start < end <= text.size
    and text[start] is '0'..='9'
    and every at in start..end { text[at] is '0'..='9' | 'a'..='z' | 'A'..='Z' | '.' }
}

// This doesn't say which of the numbers that are typed in links have a mention.
pub spec fn are_the_mentions(passages: [Passage], mentions: Map<Size, Mention>) -> Bool {
  opaque

  (every at, mention in mentions { is_right(passages, at, mention) })
    and every link: Size, step: Size {
      if links_to_step(passages, link, step) and holds_nothing(passages, link) {
        mentions.has(link)
      }
    }
}

// The key is the position of a link that has no text, or else of the link's text.
pub fn find_mentions(book: Book, references: [Reference]) -> Map<Size, Mention> {
  proved require are_the_references(book.passages, references)
  claim are_the_mentions(book.passages, result)

  master_numbers = number_steps(book, List.filled(book.passages.size, true))
  divided = steps_with_substeps(book)
  var mentions = Map<Size, Mention>()
  for done, reference in references {
    invariant every at, mention in mentions { is_right(book.passages, at, mention) }
    invariant every earlier in references[..done] {
      if links_to_step(book.passages, earlier.source, earlier.target)
          and holds_nothing(book.passages, earlier.source) {
        mentions.has(earlier.source)
      }
    }

    if not is_link_to_step(book, reference) { continue }

    link = reference.source
    step = reference.target
    if book.passages.get(link + 1)?.parent != link {
      mentions[link] = Mention { step, before: "Step ", after: "" }
    } else if book.passages[link + 1].content is :text(text)
        and book.passages.get(link + 2)?.parent != link
        and step_number_in(text, master_numbers[step].label, divided.has(step)) is some(number) {
      mentions[link + 1] = Mention { step, before: text[..number.start], after: text[number.end..] }
    }
  }

  prove every link: Size, step: Size {
    if links_to_step(book.passages, link, step) {
      references.has(Reference { source: link, target: step })
    }
  }

  mentions
}

// A link with an `endterm` takes its text from there, and an xref's style may ask for a page. One
// that names a step in another attribute, such as `annotations`, doesn't lead to it.
fn is_link_to_step(book: Book, reference: Reference) -> Bool {
  claim result == links_to_step(book.passages, reference.source, reference.target)

  book.passages[reference.target].kind == :step
    and ["xref", "link", "ulink"].any(name => book.is_named(reference.source, name))
    and book.passages[reference.source].content is :element(element)
    and attribute(element, "endterm") is none
    and (attribute(element, "xrefstyle") is none or not book.is_named(reference.source, "xref"))
    and book.passages[reference.target].content is :element(step)
    and id_of(step) is some(id)
    and destinations_of(element).has(id)
}

// The substeps of a step's alternatives count too, since they're numbered as its own would be.
fn steps_with_substeps(book: Book) -> Set<Size> {
  var owners = Set<Size>()
  for passage in book.passages {
    if passage.kind != :substeps { continue }

    var owner = passage.parent
    while owner is some(step) and owners.add(step) {
      list = book.passages[step].parent else break
      if not book.is_named(list, "stepalternatives") { break }
      owner = book.passages[list].parent
    }
  }

  owners
}

// Replacing a torque or a voltage would be far worse than leaving a stale number, so this only
// accepts a number that can't be anything but the step's.
fn step_number_in(text: Str, master_label: Str, has_substeps: Bool) -> Span? {
  claim if result is some(span) { is_number(text.bytes, span.start, span.end) }

  [number] = numbers_in(text) else return none
  before = text[..number.start]
  typed = text[number.start..number.end]
  after = text[number.end..]
  is_bare = says_only_step(before) and says_only_step(after) and not has_word(typed)
  if typed != master_label and not is_bare { return none }

  is_whole = not runs_on(after)
    or (typed == master_label and not has_substeps and starts_with_lone_letter(after))
  is_named = last_word(before) == "step" and is_whole
  if is_named or text.trim() == master_label { number } else { none }
}

// Whether the text has no word but "step", in any script.
fn says_only_step(text: Str) -> Bool {
  unicode
    .split_where(text, c => not unicode.is_letter(c) and not unicode.is_digit(c))
    .all(word => word.is_empty() or word.equals_no_case_ascii("step"))
}

// Whether more of a number follows, as in "2 (b)" and "2.a–c", or its unit, as in "24 V".
fn runs_on(after: Str) -> Bool {
  if after.starts_with("(") { return true }
  next = letters_in(after).first() else return false
  after[..next.start].chars.all(c => c.is_space() or c is '(' | '[' | '/' | '-' | '‐'..='—')
}

// After a space, as in "step 2 a second time".
fn starts_with_lone_letter(after: Str) -> Bool {
  next = letters_in(after).first() else return false
  next.end == next.start + 1 and after[..next.start].chars.all(c => c.is_space())
}

// As in "2nd", or in "2.Then" with its space missing. Replacing those would lose the word.
fn has_word(typed: Str) -> Bool {
  typed.split_in(digits_and_dot).any(run => not run.is_empty() and not is_letter_or_roman(run))
}

// Lists the text that seems to give a step's number, but that can't be updated.
pub fn find_fixed_numbers(
  book: Book,
  references: [Reference],
  mentions: Map<Size, Mention>,
) -> List<Remark> {
  var in_link =
    Set.of(references.filter(each => is_link_to_step(book, each)).map(each => each.source))
  var remarks = List<Remark>()
  var lead_in = ""  // the block's text since its last number, without any markup
  for at, passage in book.passages {
    if passage.parent is some(parent) and in_link.has(parent) { in_link.add(at) }
    if passage.content is :element(element) and breaks_text(element.name.local) { lead_in = "" }
    :text(text) = passage.content else continue

    var done = 0
    for span in (numbers_in(text) + letters_in(text)).sorted_by(each => each.start) {
      before = text[done..span.start]
      typed = text[span.start..span.end]
      is_updated = mentions.get(at)?.before.size == span.start
      if not is_updated and seems_a_step("{lead_in} {before}", typed, in_link.has(at)) {
        line = passage.line_at(span.start)
        remarks.push(Remark { line, message: "the number {typed} is printed as it's typed" })
      }

      done = span.end
      lead_in = ""
    }

    lead_in.add(" {text[done..]}")
  }

  remarks
}

// These start a block, or print words of their own. One that's missing only adds a needless remark.
fn breaks_text(element_name: Str) -> Bool {
  element_name is "para" | "simpara" | "title" | "term" | "entry" | "td" | "th" | "xref"
}

fn seems_a_step(before: Str, typed: Str, is_in_link: Bool) -> Bool {
  // These are words too. No cut can renumber a first substep, since it's first wherever it's kept.
  if typed is "a" | "A" | "i" | "I" { return false }

  // A capital by itself is more likely to name a part or a phase.
  announces_step(before) or (is_in_link and typed[0] is not 'A'..='Z')
}

fn announces_step(before: Str) -> Bool {
  text = unicode.trim(before).lower_ascii()
  word = last_word(text.trim_chars(signs_before_number).trim_suffix("no.").trim_suffix("number"))
  word is "step" | "steps" | "substep" | "substeps"
}

type Span { start: Size, end: Size }

const signs_before_number = ascii_set("#(")
const digits = ascii_set("0123456789")
const digits_and_dot = ascii_set("0123456789.")
const letters = ascii_set_where(c => c is 'a'..='z' | 'A'..='Z')
const letters_and_digits = ascii_set_where(c => c is 'a'..='z' | 'A'..='Z' | '0'..='9')

// Finds words such as 3, 3a and 3.a.ii.
fn numbers_in(text: Str) -> List<Span> {
  claim every span in result { is_number(text.bytes, span.start, span.end) }

  var spans = List<Span>(), end = 0
  while text[end..].find_in(digits) is some(offset) {
    start = end + offset
    end = text.bytes.skip(start, letters_and_digits)
    while text.get(end) == '.'
        and text.get(end + 1) is some(next)
        and letters_and_digits.has(next) {
      end = text.bytes.skip(end + 1, letters_and_digits)
    }

    spans.push(Span { start, end })
  }

  spans
}

// Finds words such as c, iii and c.ii, which is how a list of substeps is printed.
fn letters_in(text: Str) -> List<Span> {
  var spans = List<Span>(), rest = text
  while not rest.is_empty() {
    (_, from_word) = unicode.split_prefix_where(rest, c => not is_in_word(c))
    (word, after) = unicode.split_prefix_where(from_word, c => is_in_word(c) or c == '.')
    typed = word.trim_chars(".")
    if typed.split('.').all(part => is_letter_or_roman(part)) {
      start = text.size - from_word.size
      spans.push(Span { start, end: start + typed.size })
    }

    rest = after
  }

  spans
}

fn is_in_word(c: Char) -> Bool { unicode.is_letter(c) or c.is_digit() or c is '\'' | '’' }

fn is_letter_or_roman(run: Str) -> Bool {
  if run.size == 1 { return run[0].is_letter() }
  not run.is_empty() and run.bytes.all(letter => letter.lower_ascii() is 'i' | 'v' | 'x')
}

// In lower case. Typesetters often put a no-break space before a number.
fn last_word(text: Str) -> Text {
  trimmed = unicode.trim(text)
  start = if trimmed.bytes.find_last_where(c => not letters.has(c)) is some(at) {
    at + 1
  } else {
    0
  }

  trimmed[start..].lower_ascii()
}
