// Writes a cut out as a DocBook manual.
import ./checks { listed_references_decide, references_resolve }
import ./cut { Cut }
import ./master { Master }
import ./mentions { links_to_step }
import ./numbering { StepNumber, label_of, number_steps }
import ./references { Reference }
import ./xml_reader { Attribute, Content, Element, Name }
import ./xml_writer {
  OpenElement, XmlWriter, attribute_xml, attributes_xml, closings, end_tag, escaped, opening,
  prolog,
}

part proofs/manual

// The manual that has just the passages that are kept, in the master's order and nesting.
pub spec fn manual_xml(master: Master, kept: [Bool]) -> [u8] {
  opaque

  prolog(master.book.doctype) + children_xml(master, kept, none, 0) + "\n"
}

// The children of `parent` that are kept, from position `at` on, each with all that it keeps.
spec fn children_xml(master: Master, kept: [Bool], parent: Int?, at: Int) -> [u8] {
  decreases max(master.book.passages.size - at, 0)

  passage = master.book.passages.get(at) else return []
  later = children_xml(master, kept, parent, at + 1)
  if passage.parent != parent or kept.get(at) != true { return later }

  start = passage_opening(master, kept, at)
  if passage.content is not :element(_) { return start + later }

  inside = link_text(master, kept, at) + children_xml(master, kept, at, at + 1)
  start + ending(printed_name(master, at), inside) + later
}

spec fn ending(name: [u8], inside: [u8]) -> [u8] {
  if inside.is_empty() { "/>".bytes } else { ">".bytes + inside + end_tag(name) }
}

// A passage is printed as it's written, but for its condition and any step's number.
spec fn passage_opening(master: Master, kept: [Bool], at: Int) -> [u8] {
  opaque

  passage = master.book.passages.get(at) else return []
  :element(element) = passage.content else {
    return if master.mentions.has(at) {
      link_text(master, kept, at)
    } else {
      opening(passage.content)
    }
  }

  start = "<".bytes + printed_name(master, at)
  attributes = all_but(element.attributes, "condition")
  if passage.kind != :step { return start + attributes_xml(attributes) }

  label = "Step ".bytes + label_of(master.book.passages, kept, at)
  start + attributes_xml(all_but(attributes, "xreflabel")) + attribute_xml("xreflabel", label)
}

spec fn all_but(attributes: [Attribute], name: Str) -> [Attribute] {
  attributes.filter(each => each.name.written != name)
}

spec fn printed_name(master: Master, at: Int) -> [u8] {
  opaque

  some(:element(element)) = master.book.passages.get(at)?.content else return []
  if master.mentions.has(at) and element.name.written.strip_suffix("xref") is some(prefix) {
    prefix.bytes + "link"
  } else {
    element.name.written.bytes
  }
}

// A mention prints the label that its step has in this same manual.
spec fn link_text(master: Master, kept: [Bool], at: Int) -> [u8] {
  opaque

  mention = master.mentions.get(at) else return []
  escaped(
    mention.before.bytes + label_of(master.book.passages, kept, mention.step) + mention.after,
    false,
  )
}

// No reference prints the number of a step that the reader doesn't have.
pub proof fn mentioned_steps_are_kept(cut: Cut, at: Size) {
  require references_resolve(cut.master.book.passages, cut.kept)
  claim if cut.master.mentions.get(at) is some(mention) and cut.has(at) { cut.has(mention.step) }

  // A mention is its link or its link's text, and the link is one of the references.
  listed_references_decide(cut.master, cut.kept)
  if cut.master.mentions.get(at) is some(mention) and cut.has(at) {
    passages = cut.master.book.passages
    link = if passages[at].content is :text(_) { passages[at].parent else at } else { at }
    prove links_to_step(passages, link, mention.step)
    prove cut.master.references.has(Reference { source: link, target: mention.step })
    prove cut.has(link)
  }
}

// Conditions are left out, or DocBook's own profiling might cut the manual again.
pub fn render(cut: Cut) -> Text {
  proved require references_resolve(cut.master.book.passages, cut.kept)
  claim result == manual_xml(cut.master, cut.kept)

  book = cut.master.book
  numbers = number_steps(book, cut.kept)
  var writer = XmlWriter.new(book.doctype)
  spec whole = prolog(book.doctype) + children_xml(cut.master, cut.kept, none, 0)
  for at, passage in book.passages {
    // What has been written and what is still to come always add up to the whole manual.
    invariant writer.out.bytes
        + still_to_come(cut.master, cut.kept, writer.open, writer.is_in_tag, at)
      == whole

    if not cut.kept[at] {
      proof adds_nothing(cut.master, cut.kept, writer.open, writer.is_in_tag, at)
      continue
    }

    spec before = writer
    writer.close_up_to(passage.parent)
    proof closes_finished_elements(
      cut.master, cut.kept, before.open, before.is_in_tag, writer.open.size, at,
    )
    prove writer.out.bytes + still_to_come(cut.master, cut.kept, writer.open, writer.is_in_tag, at)
      == whole
    spec closed = writer
    add_passage(edit writer, cut, numbers, at)
    proof adds_one_passage(cut.master, cut.kept, closed, writer, at)
  }

  proof closes_finished_elements(
    cut.master,
    cut.kept,
    writer.open,
    writer.is_in_tag,
    0,
    book.passages.size,
  )
  writer.finish()
}

fn add_passage(edit writer: XmlWriter, cut: Cut, numbers: Map<Size, StepNumber>, at: Size) {
  proved require every step, number in numbers {
    number.label == label_of(cut.master.book.passages, cut.kept, step)
  }

  claim has_added(cut.master, cut.kept, old writer, writer, at)

  passage = cut.master.book.passages[at]
  if cut.master.mentions.get(at) is some(mention) {
    text = "{mention.before}{numbers[mention.step].label}{mention.after}"
    prove escaped(text, false) == link_text(cut.master, cut.kept, at)
    prove passage.kind != :step
    if passage.content is :element(element) { writer.add(at, :element(as_link(element))) }
    writer.add(at, :text(text))
    return
  }

  match passage.content {
    :element(element) if passage.kind == :step =>
      writer.add(at, :element(labeled(element, numbers[at])))
    :element(element) if element.attributes.any(each => each.name.written == "condition") =>
      writer.add(at, :element(without(element, "condition")))
    else => writer.add(at, passage.content)
  }
}

// A step has no attribute for its number, but `xreflabel` is the name that references give it.
fn labeled(step: Element, number: StepNumber) -> Element {
  claim result.name == step.name
  claim attributes_xml(result.attributes)
    == attributes_xml(all_but(all_but(step.attributes, "condition"), "xreflabel"))
      + attribute_xml("xreflabel", "Step ".bytes + number.label)

  var element = without(without(step, "condition"), "xreflabel")
  name = Name { written: "xreflabel", namespace: "", local: "xreflabel" }
  element.attributes.push(Attribute { name, value: "Step {number.label}" })
  element
}

// An xref can't have text of its own.
fn as_link(reference: Element) -> Element {
  var element = without(reference, "condition")
  if element.name.written.strip_suffix("xref") is some(prefix) {
    element.name = Name { ..element.name, written: "{prefix}link", local: "link" }
  }

  element
}

fn without(take element: Element, attribute: Str) -> Element {
  claim result.name == (old element).name
    and result.attributes == all_but((old element).attributes, attribute)

  element.attributes.retain(each => each.name.written != attribute)
  element
}
