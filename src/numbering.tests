import ./conditions { Configuration }
import ./cut { Cut }
import ./samples { hydraulic, master_of, traction }

fn labels_for(configuration: Configuration, body: Str) -> Text {
  master = master_of(body)
  numbers = number_steps(master.book, Cut.new(master, configuration).kept)
  numbers.map((_, number) => number.label).join(" ")
}

test "the steps that are left close ranks" {
  body = """
    <procedure>
      <step/>
      <step condition='door=side'><substeps><step/></substeps></step>
      <step><substeps><step condition='door=side'/><step/></substeps></step>
    </procedure>
    """
  expect labels_for(hydraulic, body) == "1 2 2.a 3 3.a 3.b"
  expect labels_for(traction, body) == "1 2 2.a"
}

test "each procedure starts again, even inside a step" {
  body = "<procedure><step><procedure><step/><step/></procedure></step><step/></procedure>"
  expect labels_for(traction, body.repeat(2)) == "1 1 2 2 1 1 2 2"
}

test "each level has its own style" {
  body = "{"<step><substeps>".repeat(6)}<step/>{"</substeps></step>".repeat(6)}"
  expect labels_for(traction, body).ends_with(" 1.a.i.A.I.1.a")
  expect [1, 26, 27, 52, 703].map(n => letters(n)) == ["a", "z", "aa", "az", "aaa"]
  expect [4, 9, 14, 48, 1999].map(n => roman(n)) == ["iv", "ix", "xiv", "xlviii", "mcmxcix"]
}

test "an alternative has the number of the step that offers it" {
  body = "<step/><step><stepalternatives><step/><step><substeps><step/></substeps></step></stepalternatives></step><step/>"
  expect labels_for(traction, body) == "1 2 2 2 2.a 3"
}

// The claims share the table of digits with the code, so this spells each decimal digit by itself.
test "every Roman numeral is spelled in the usual way" {
  ones = ["", "i", "ii", "iii", "iv", "v", "vi", "vii", "viii", "ix"]
  tens = ["", "x", "xx", "xxx", "xl", "l", "lx", "lxx", "lxxx", "xc"]
  hundreds = ["", "c", "cc", "ccc", "cd", "d", "dc", "dcc", "dccc", "cm"]
  for n in 1..4000 {
    expect roman(n)
      == "{"m".repeat(n / 1000)}{hundreds[n / 100 % 10]}{tens[n / 10 % 10]}{ones[n % 10]}"
  }
}
