import ./samples { hydraulic, hydraulic_only, problems_for, traction }

const cited = "<citation>EN 81-2</citation>"
const abbrev = "<abbrev>EN 81-2</abbrev>"

test "a citation needs its entry, however either is spaced or marked up" {
  name = each("biblioentry", "bibliomixed")
  spellings: List<Text> = [
    "EN 81-2",
    " EN &#9;&#10;81-2 ",
    "EN\u{a0}81-2",
    "<acronym>EN</acronym> 8<!-- -->1<?page?>-2",
    "EN 81<phrase {hydraulic_only}>-2</phrase>",
  ]

  body = """
    <citation>{each(spellings)}</citation>.
    <{name} id='e' {hydraulic_only}><abbrev>{each(spellings)}</abbrev> Hydraulic lifts</{name}>
    """
  expect problems_for(hydraulic, body).is_empty()
  expect problems_for(traction, body)
    == ["1: citation points to {name} \"e\" on line 2, which is cut"]
}

// Markup that prints nothing where it stands.
table Unprinted | xml: Str {
  term          | "<indexterm><primary>codes</primary><see>rules</see></indexterm>"
  remark        | "<remark>Check <emphasis>the</emphasis> edition.</remark>"
  nested        | "<remark><indexterm>old</indexterm> or <remark>new</remark>?</remark>"
  in_phrase     | "<phrase><indexterm> </indexterm></phrase>"
  empty         | "<indexterm/>"
  instruction   | "<?page?>"
}

type Insertions = List<(u8, Unprinted)>

// Spells EN 81-2, with each insertion somewhere among its pieces.
fn spelled_with(insertions: Insertions) -> Text {
  var pieces: List<Text> = ["<acronym>E", "N</acronym>", " ", "8", "<phrase>1-", "</phrase>", "2"]
  for (at, unprinted) in insertions { pieces.insert(Int(at) % (pieces.size + 1), unprinted.xml) }
  pieces.join("")
}

test "a citation needs the entry that it's printed like, whatever else is in either" (
  in_citation: Insertions,
  in_abbrev: Insertions,
) {
  entry = "<biblioentry {hydraulic_only}><abbrev>{spelled_with(in_abbrev)}</abbrev></biblioentry>"
  body = "<citation>{spelled_with(in_citation)}</citation>{entry}"
  expect problems_for(traction, body)
    == ["1: citation points to biblioentry on line 1, which is cut"]
  expect problems_for(traction, "{body}<biblioentry>{abbrev}</biblioentry>").is_empty()
}

test "a citation that's itself in a remark still needs its entry" {
  expect problems_for(
    traction,
    "<remark>{cited}</remark><biblioentry {hydraulic_only}>{abbrev}</biblioentry>",
  ) == ["1: citation points to biblioentry on line 1, which is cut"]
}

test "a citation needs only one of its entries, and the first is named" {
  entries = "\n<biblioentry {hydraulic_only}>{abbrev}</biblioentry>\n<bibliomixed condition='door=side'>{abbrev}</bibliomixed>"
  expect problems_for(traction, cited + entries)
    == ["1: citation points to biblioentry on line 2, which is cut"]
  expect problems_for(traction, cited + entries.replace("side", "center")).is_empty()
}

test "a citation that's cut, or that matches no entry, is left alone" {
  body = each(
    "<para {hydraulic_only}>{cited}</para><biblioentry {hydraulic_only}>{abbrev}</biblioentry>",
    "{cited}<biblioentry {hydraulic_only}><abbrev>{each("en 81-2", "EN81-2", "EN 81-20")}</abbrev></biblioentry>",
    "{cited}<biblioentry {hydraulic_only}><title>{abbrev}</title></biblioentry>",
    "{cited}<glossentry {hydraulic_only}>{abbrev}</glossentry>",
  )

  expect problems_for(traction, body).is_empty()
}

test "a citation links a warning to a step, as any reference does" {
  entry = "<bibliolist><biblioentry>{abbrev}</biblioentry></bibliolist>"
  expect problems_for(
    traction,
    "<warning {hydraulic_only}>Heed {cited}</warning><step>Drain.{entry}</step>",
  ) == ["1: step is kept, but warning on line 1 is cut"]
}
