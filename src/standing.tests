import ./cut { Cut }
import ./samples { hydraulic_only, master_of, problems_for, traction }

test "each rule passes over its own elements, and no others" {
  name = each(
    "title",
    "titleabbrev",
    "subtitle",
    "info",
    "sect1info",
    "msginfo",
    "funcsynopsisinfo",
    "indexterm",
    "remark",
    "note",
    "tip",
    "important",
    "phrase",
  )

  element = "<{name}>Oil</{name}>"

  step = "<step>{element}<para {hydraulic_only}>Drain.</para></step>"
  expect problems_for(traction, step).is_empty()
    == (name is "subtitle" | "msginfo" | "funcsynopsisinfo" | "phrase")

  section = master_of("<section>{element}<para {hydraulic_only}/></section>")
  expect Cut.new(section, traction).left_out().is_empty()
    == (name is "remark" | "note" | "tip" | "important" | "phrase")

  entry = "<biblioentry {hydraulic_only}><abbrev>EN 81</abbrev></biblioentry>"
  is_matched = not problems_for(traction, "<citation>EN 81{element}</citation>{entry}").is_empty()
  expect is_matched == (name is "indexterm" | "remark")

  expect problems_for(traction, "<warning {hydraulic_only}/>{element}<procedure/>").is_empty()
}
