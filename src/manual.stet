// Writes a cut out as a DocBook manual.
import ./checks { references_resolve }
import ./cut { Cut }
import ./numbering { StepNumber, number_steps }
import ./xml_reader { Attribute, Element, Name }
import ./xml_writer { XmlWriter }

// Conditions are left out, or DocBook's own profiling might cut the manual again.
pub fn render(cut: Cut) -> Text {
  proved require references_resolve(cut.master.book.passages, cut.configuration)

  book = cut.master.book
  numbers = number_steps(book, cut.kept)
  var writer = XmlWriter.new(book.doctype)
  for at, passage in book.passages {
    if not cut.kept[at] { continue }

    writer.close_up_to(passage.parent)
    if cut.master.mentions.get(at) is some(mention) {
      text = "{mention.before}{numbers[mention.step].label}{mention.after}"
      if passage.content is :element(element) {
        writer.add(at, :element(as_link(element)))
        writer.add(at, :text(text))
      } else {
        writer.add(at, :text(text))
      }

      continue
    }

    match passage.content {
      :element(element) if passage.kind == :step =>
        writer.add(at, :element(labeled(element, numbers[at])))
      :element(element) if passage.condition is not none =>
        writer.add(at, :element(without(element, "condition")))
      else => writer.add(at, passage.content)
    }
  }

  writer.finish()
}

// A step has no attribute for its number, but `xreflabel` is the name that references give it.
fn labeled(step: Element, number: StepNumber) -> Element {
  var element = without(without(step, "condition"), "xreflabel")
  name = Name { written: "xreflabel", namespace: "", local: "xreflabel" }
  element.attributes.push(Attribute { name, value: "Step {number.label}" })
  element
}

// An xref can't have text of its own.
fn as_link(reference: Element) -> Element {
  var element = without(reference, "condition")
  if element.name.written.strip_suffix("xref") is some(prefix) {
    element.name = Name { ..element.name, written: "{prefix}link", local: "link" }
  }

  element
}

fn without(take element: Element, attribute: Str) -> Element {
  element.attributes.retain(each => each.name.written != attribute)
  element
}
