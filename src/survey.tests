import ./samples { all_types, master_of }

fn survey_of(body: Str) -> Survey {
  catalog = Catalog.parse("drive,door,controller\n\"traction,hydraulic\",\"center,side\",relay\n")
  Survey.of(master_of(body + all_types), catalog)
}

fn listed(found: [Finding]) -> List<Text> {
  found.map(
    each => "{each.remark.line}: {each.remark.message} for {each.condition?.written else "all"}"
  )
}

test "a spare warning counts only for the elevators whose manuals would be written" {
  survey = survey_of("""
    <warning id='oil'>Oil</warning><step condition='drive=hydraulic'><xref linkend='oil'/></step>
    <step condition='door=side'><para condition='drive=hydraulic'>Drain.</para></step>
    """)
  expect survey.withheld == 1
  expect listed(survey.reasons)
    == ["2: step is kept, but all that it says is cut for drive=traction and door=side"]
  expect listed(survey.spare_warnings)
    == [`1: warning "oil" is kept, but all its steps are cut for drive=traction and door=center`]
}

test "reasons that print alike are one, even if they're about different elements" {
  (first, second) = each(("", ""), (" id='a&#x80;'", " id='a&#x81;'"))
  survey = survey_of(
    "<step{first}><para condition='door=side'>Drain.</para></step><step{second}><para condition='door=center'>Oil.</para></step>"
  )
  expect survey.withheld == 4 and survey.reasons is [only] and only.condition is none
}

test "reasons are sorted by the number of their line, and then by bytes" {
  steps = ["b", "a", "Z"].map(id => "<step id='{id}'><para condition='door=side'>Do.</para></step>")
  survey = survey_of("{"\n".repeat(8)}{steps[0]}\n{steps[1]}{steps[2]}")
  expect survey.reasons.map(each => (each.remark.line, each.remark.message[..8]))
    == [(9, `step "b"`), (10, `step "Z"`), (10, `step "a"`)]
}
