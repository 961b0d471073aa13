// Writes a cut out as a DocBook manual.
import ./cut { Cut }
import ./xml_reader { Element }
import ./xml_writer { XmlWriter }

pub fn render(cut: Cut) -> Text {
  book = cut.master.book
  var writer = XmlWriter.new(book.doctype)
  for at, passage in book.passages {
    if not cut.kept[at] { continue }

    if passage.content is :element(element) and passage.condition is not none {
      writer.add(at, passage.parent, :element(without_condition(element)))
    } else {
      writer.add(at, passage.parent, passage.content)
    }
  }

  writer.finish()
}

// A condition that stayed would have DocBook's own profiling cut the manual again.
fn without_condition(element: Element) -> Element {
  Element {
    ..element,
    attributes: element.attributes.filter(each => each.name.written != "condition"),
  }
}
