// Finds what looks like a step's number in a piece of text. A *word* here is a run of letters and
// digits, in any script.
import unicode

pub data Span { start: Size, end: Size }

const digits = ascii_set("0123456789")
const digits_and_dot = ascii_set("0123456789.")
const letters = ascii_set_where(c => c is 'a'..='z' | 'A'..='Z')
const letters_and_digits = ascii_set_where(c => c is 'a'..='z' | 'A'..='Z' | '0'..='9')

pub spec fn is_number(text: [u8], start: Int, end: Int) -> Bool {
  0 <= start < end <= text.size
    and text[start] is '0'..='9'
    and every at in start..end { text[at] is '0'..='9' | 'a'..='z' | 'A'..='Z' | '.' }
}

// Finds numbers such as 3, 3a and 3.a.ii.
pub fn numbers_in(text: Str) -> List<Span> {
  claim every span in result { is_number(text.bytes, span.start, span.end) }

  var spans = List<Span>(), end = 0
  while text[end..].find_in(digits) is some(offset) {
    start = end + offset
    end = text.bytes.skip(start, letters_and_digits)
    while text.get(end) == '.'
        and text.get(end + 1) is some(next)
        and letters_and_digits.has(next) {
      end = text.bytes.skip(end + 1, letters_and_digits)
    }

    spans.push(Span { start, end })
  }

  spans
}

// Finds a substep's letters without its number, such as c, iii and c.ii.
pub fn letters_in(text: Str) -> List<Span> {
  var spans = List<Span>(), rest = text
  while not rest.is_empty() {
    (_, from_run) = unicode.split_prefix_where(rest, c => not joins_letter(c))
    (run, after) = unicode.split_prefix_where(from_run, c => joins_letter(c) or c == '.')
    typed = run.trim_chars(".")
    if typed.split('.').all(part => is_letter_or_roman(part)) {
      start = text.size - from_run.size
      spans.push(Span { start, end: start + typed.size })
    }

    rest = after
  }

  spans
}

// Beside one of these, a letter doesn't stand by itself, as the s in "car's" doesn't.
fn joins_letter(c: Char) -> Bool { unicode.is_letter(c) or c.is_digit() or c is '\'' | '’' }

fn is_letter_or_roman(run: Str) -> Bool {
  if run.size == 1 { return run[0].is_letter() }
  not run.is_empty() and run.bytes.all(letter => letter.lower_ascii() is 'i' | 'v' | 'x')
}

// The ASCII letters that the text ends with, in lower case. Any white space after them is skipped,
// since typesetters often put a no-break space before a number.
pub fn trailing_letters(text: Str) -> Text {
  trimmed = unicode.trim(text)
  start = if trimmed.bytes.find_last_where(c => not letters.has(c)) is some(at) {
    at + 1
  } else {
    0
  }

  trimmed[start..].lower_ascii()
}

// Whether a number's letters could all be a substep's, as in "2a" and "2.b.iii". Those in "2nd"
// can't, nor in "2.Then" with its space missing.
pub fn is_spelled_like_label(number: Str) -> Bool {
  number.split_in(digits_and_dot).all(run => run.is_empty() or is_letter_or_roman(run))
}

// Whether the text has no word but "step".
pub fn says_only_step(text: Str) -> Bool {
  unicode
    .split_where(text, c => not unicode.is_letter(c) and not unicode.is_digit(c))
    .all(word => word.is_empty() or word.equals_no_case_ascii("step"))
}
