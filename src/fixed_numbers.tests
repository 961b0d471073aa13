import ./master { Master }
import ./samples { lines_of, master_of }

fn fixed_numbers_in(body: Str) -> List<Text> {
  lines_of(master_of("<step id='a'/>{body}").fixed_numbers)
}

test "a step's number that isn't a link is pointed out" {
  expect fixed_numbers_in(
    "<para>Repeat step 3.\nTighten to 40 Nm.\nSkip Steps\u{a0}2.a to 4.</para>"
  ) == ["1: the number 3 is printed as it's typed", "3: the number 2.a is printed as it's typed"]
  expect fixed_numbers_in("<para>Mind the doorstep 2 m away, and step. 3 more follow.</para>")
    .is_empty()
}

test "a step's number is pointed out even if markup or a sign parts it from the word" {
  text =
    each("step <emphasis>3</emphasis>", "<emphasis>Step</emphasis> 3", "step no. 3", "substep 3")
  expect fixed_numbers_in("<para>Repeat {text}.</para>")
    == ["1: the number 3 is printed as it's typed"]
}

test "a step's number is pointed out however it's worded, and wherever the markup is" {
  word = each("step", "Steps", "substep", "sub-step")
  sign = each(" ", "\u{a0}", " #", " (", " No. ", " number ")
  number = each("3", "3.b", "b")
  pieces: List<Text> = ["See", " ", word, sign, number, " above"]
  start = each(0..pieces.size)
  end = each(start..pieces.size) + 1
  marked = "<emphasis><phrase>{pieces[start..end].join("")}</phrase></emphasis>"
  expect fixed_numbers_in("<para>{pieces[..start].join("")}{marked}{pieces[end..].join("")}</para>")
    == ["1: the number {number} is printed as it's typed"]
}

test "a number in a link to a step is pointed out, unless it's updated" {
  text = each("Schritt 1", "step <emphasis>1</emphasis>", "step 1(a)")
  expect fixed_numbers_in("<link linkend='a'>{text}</link>")
    == ["1: the number 1 is printed as it's typed"]
  expect fixed_numbers_in("<link linkend='a'>step 1</link>").is_empty()
}

test "a substep's letter in a link is pointed out, even beside a number that's updated" {
  (text, letter) = each(
    ("step c", "c"),
    ("(iii)", "iii"),
    ("c.ii", "c.ii"),
    ("Step C.", "C"),
    ("part c of step 1", "c"),
  )

  expect fixed_numbers_in("<link linkend='a'>{text}</link>")
    == ["1: the number {letter} is printed as it's typed"]
}

test "a link's number that runs into a word is pointed out" {
  expect fixed_numbers_in("<link linkend='a'>step 1.Then stop</link>")
    == ["1: the number 1.Then is printed as it's typed"]
}

test "a link's other words aren't taken for letters" {
  text = each("fit a new O-ring", "the car's brake", "the car’s Tür", "phase U", "the brake step")
  expect fixed_numbers_in("<link linkend='a'>{text}</link>").is_empty()
}

test "a number isn't a step's just because the word comes somewhere before it" {
  body = each(
    "<title>Next steps</title>\n<para>3 bolts are needed.</para>",
    "<row><entry>Step</entry><entry>3 mm</entry></row>",
    "<para>Repeat step <xref linkend='a'/> 3 times.</para>",
    "<para>Repeat step <link linkend='a'>1</link> 3 times.</para>",
    "<para>Use key no. 3</para>",
  )

  expect fixed_numbers_in(body).is_empty()
}

// Each has a line break in the master, in the parsed text, in both or in neither.
table Filler    | written: Str            | line_breaks: Int {
  words         | "Öl 高温 "              | 0
  line_feed     | "\n"                    | 1
  windows_break | "\r\n"                  | 1
  old_mac_break | " \r "                  | 1
  comment       | "<!-- a\nb\n-->"        | 2
  coded_break   | "&#10;"                 | 0
  entity        | "&two_lines;"           | 0
  cdata         | "<![CDATA[a\nb ]]>"     | 1
  instruction   | "<?page\n?>"            | 1
  tags          | "<phrase\n></phrase\n>" | 2
}

test "a number is reported at its own line, whatever comes before it" (gaps: List<List<Filler>>) {
  var source = "<!DOCTYPE book [<!ENTITY two_lines 'a\nb '>]><book>", line = 2
  var expected = List<Text>()
  for number, fillers in gaps {
    source.add("{fillers.map(filler => filler.written).join("")}step {number}, ")
    line += fillers.sum(filler => filler.line_breaks)
    expected.push("{line}: the number {number} is printed as it's typed")
  }

  expect lines_of(Master.parse("{source}</book>").fixed_numbers) == expected
}
