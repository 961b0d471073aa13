// Four rules each pass over some of the master's markup, and no two pass over the same. They're
// side by side here, so that whoever changes one sees the others.
import ./xml_reader { Content }

// How three of the rules treat one of DocBook's elements, with all that it holds.
// - `can_speak`: it can give a step, a warning or an alternative something to say (substance.stet).
// - `is_content`: it keeps a list or a section from being emptied. The claims in containers.stet
//   have a list of their own, which has to change with this column.
// - `is_wording`: its text is part of a citation or an `abbrev` around it (citations.stet).
pub table Standing | can_speak: Bool | is_content: Bool | is_wording: Bool {
  title            | false           | false            | true
  subtitle         | true            | false            | true
  metadata         | false           | false            | true
  printed_info     | true            | false            | true
  index_term       | false           | false            | false
  remark           | false           | true             | false
  note             | false           | true             | true
  ordinary         | true            | true             | true
}

pub fn standing_of(docbook_name: Str) -> Standing {
  // DocBook 5 has `info` where DocBook 4 has `objectinfo`, `sect1info` and so on. A few elements
  // with such names are printed like any other.
  if docbook_name.ends_with("info") {
    is_printed = docbook_name == "msginfo" or docbook_name.ends_with("synopsisinfo")
    return if is_printed { :printed_info } else { :metadata }
  }

  match docbook_name {
    "title" | "titleabbrev" => :title
    "subtitle" => :subtitle
    "indexterm" => :index_term
    "remark" => :remark
    "note" | "tip" | "important" => :note
    else => :ordinary
  }
}

// The fourth rule passes over only this, and other warnings, between a warning and its procedure
// (surroundings.stet). Any other element parts them whatever its standing, even an index term.
pub fn is_filler(content: Content) -> Bool {
  match content {
    :element(_) => false
    :text(text) => text.is_blank()
    :instruction(_) => true
  }
}
