// What the tests of several modules share.
import ./book { Remark }
import ./checks { reasons_to_withhold }
import ./conditions { Configuration }
import ./cut { Cut }
import ./manual { render }
import ./master { Master }

pub const traction = Configuration { drive: "traction", door: "center", controller: "relay" }
pub const hydraulic = Configuration { drive: "hydraulic", door: "side", controller: "relay" }

pub const hydraulic_only = "condition='drive=hydraulic'"

pub fn master_of(body: Str) -> Master { Master.parse("<book>{body}</book>") }

pub fn lines_of(remarks: [Remark]) -> List<Text> {
  remarks.map(remark => "{remark.line}: {remark.message}")
}

pub fn flaws_in(body: Str) -> List<Text> {
  _ = master_of(body) catch e { return lines_of(e.flaws) }
  []
}

// Names the samples' types, so that each test's own markup needn't.
pub const all_types = "<para condition='drive=traction,hydraulic; door=center,side'/>"

pub fn problems_for(configuration: Configuration, body: Str) -> List<Text> {
  master = master_of(body + all_types)
  lines_of(reasons_to_withhold(Cut.new(master, configuration)))
}

// Returns what's inside the manual's root element.
pub fn body_for(configuration: Configuration, body: Str) -> Text {
  master = master_of(body)
  manual = render(Cut.new(master, configuration))
  inside = manual.cut_text("<book>").1 else panic("the root isn't empty")
  inside.trim_suffix("</book>\n")
}
