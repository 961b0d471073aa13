// Finds the step numbers that are printed as they're typed, for the report to point out.
import unicode
import ./book { Book, Remark }
import ./mentions { Mention, is_link_to_step }
import ./references { Reference }
import ./scanning { letters_in, numbers_in, trailing_letters }

const signs_before_number = ascii_set("#(")

// Lists the text that seems to give a step's number, but that can't be updated.
pub fn find_fixed_numbers(
  book: Book,
  references: [Reference],
  mentions: Map<Size, Mention>,
) -> List<Remark> {
  var in_link =
    Set.of(references.filter(each => is_link_to_step(book, each)).map(each => each.source))
  var remarks = List<Remark>()
  var lead_in = ""  // the block's text since its last number, without any markup
  for at, passage in book.passages {
    if passage.parent is some(parent) and in_link.has(parent) { in_link.add(at) }
    if passage.content is :element(element) and breaks_text(element.name.local) { lead_in = "" }
    :text(text) = passage.content else continue

    var done = 0
    for span in (numbers_in(text) + letters_in(text)).sorted_by(each => each.start) {
      before = text[done..span.start]
      typed = text[span.start..span.end]
      is_updated = mentions.get(at)?.before.size == span.start
      if not is_updated and seems_a_step("{lead_in} {before}", typed, in_link.has(at)) {
        line = passage.line_at(span.start)
        remarks.push(Remark { line, message: "the number {typed} is printed as it's typed" })
      }

      done = span.end
      lead_in = ""
    }

    lead_in.add(" {text[done..]}")
  }

  remarks
}

// These start a block, or print words of their own. One that's missing only adds a needless remark.
fn breaks_text(element_name: Str) -> Bool {
  element_name is "para" | "simpara" | "title" | "term" | "entry" | "td" | "th" | "xref"
}

fn seems_a_step(before: Str, typed: Str, is_in_link: Bool) -> Bool {
  // These are words too. No cut can renumber a first substep, since it's first wherever it's kept.
  if typed is "a" | "A" | "i" | "I" { return false }

  // A capital by itself is more likely to name a part or a phase.
  announces_step(before) or (is_in_link and typed[0] is not 'A'..='Z')
}

fn announces_step(before: Str) -> Bool {
  text = unicode.trim(before).lower_ascii()
  unsigned = text.trim_chars(signs_before_number).trim_suffix("no.").trim_suffix("number")
  trailing_letters(unsigned) is "step" | "steps" | "substep" | "substeps"
}
