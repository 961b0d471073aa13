import ./samples { hydraulic, problems_for, traction }

const oil = "condition='drive=hydraulic'"
const cited = "<citation>EN 81-2</citation>"
const abbrev = "<abbrev>EN 81-2</abbrev>"

test "a citation needs its entry, however either is spaced or marked up" {
  name = each("biblioentry", "bibliomixed")
  spellings: List<Text> = [
    "EN 81-2",
    " EN &#9;&#10;81-2 ",
    "EN\u{a0}81-2",
    "<acronym>EN</acronym> 8<!-- -->1<?page?>-2",
    "EN 81<phrase {oil}>-2</phrase>",
  ]

  body = """
    <citation>{each(spellings)}</citation>.
    <{name} id='e' {oil}><abbrev>{each(spellings)}</abbrev> Hydraulic lifts</{name}>
    """
  expect problems_for(hydraulic, body).is_empty()
  expect problems_for(traction, body)
    == ["1: citation points to {name} \"e\" on line 2, which is cut"]
}

test "of several entries, one is enough, and the first is named" {
  entries = "\n<biblioentry {oil}>{abbrev}</biblioentry>\n<bibliomixed condition='door=side'>{abbrev}</bibliomixed>"
  expect problems_for(traction, cited + entries)
    == ["1: citation points to biblioentry on line 2, which is cut"]
  expect problems_for(traction, cited + entries.replace("side", "center")).is_empty()
}

test "a citation that's cut, or that matches no entry, is left alone" {
  body = each(
    "<para {oil}>{cited}</para><biblioentry {oil}>{abbrev}</biblioentry>",
    "{cited}<biblioentry {oil}><abbrev>{each("en 81-2", "EN81-2", "EN 81-20")}</abbrev></biblioentry>",
    "{cited}<biblioentry {oil}><title>{abbrev}</title></biblioentry>",
    "{cited}<glossentry {oil}>{abbrev}</glossentry>",
  )

  expect problems_for(traction, body).is_empty()
}

test "a citation links a warning to a step, as any reference does" {
  entry = "<bibliolist><biblioentry>{abbrev}</biblioentry></bibliolist>"
  expect problems_for(traction, "<warning {oil}>Heed {cited}</warning><step>Drain.{entry}</step>")
    == ["1: step is kept, but warning on line 1 is cut"]
}
