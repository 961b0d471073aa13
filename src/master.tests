import ./checks { find_problems }
import ./cut { Cut }
import ./manual
import ./samples { hydraulic, traction }
import ./xml_reader { XmlReader }

const example: [u8] = embed "../example/master.xml"

// Changes one byte of the example, or ends it there.
test "a damaged master is refused, withheld or cut into well-formed XML" (
  position: u16,
  new_byte: u8?,
) {
  var source = copy example
  at = Int(position) % source.size
  if new_byte is some(byte) { source[at] = byte } else { source.truncate(at) }

  master = Master.parse(source) catch e {
    expect not e.flaws.is_empty()
    return
  }

  cut = Cut.new(master, each(traction, hydraulic))
  if find_problems(cut).is_empty() { expect XmlReader.parse(manual.render(cut)).nodes.size > 0 }
}
