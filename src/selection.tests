import ./model/selection { plain_condition }

fn catalog_of(rows: Str) -> Catalog { Catalog.parse("drive,door,controller\n{rows}") }

fn condition_in(catalog_rows: Str, selected_rows: Str) -> Text {
  catalog = catalog_of(catalog_rows)
  Selector.new(catalog).condition_for(catalog_of(selected_rows).elevators)?.written else "none"
}

const full = `"b,a","d,c","f,e"`

test "a condition has the fewest options that tell the selection from the rest" {
  expect condition_in(full, full) == "none"
  expect condition_in(full, `"a,b","c,d",f`) == "controller=f"
  expect condition_in(full, `a,"c,d",f`) == "drive=a and controller=f"
  expect condition_in(full, "a,c,f") == "drive=a and door=c and controller=f"
}

test "on a tie, the drive comes first, and then the door" {
  expect condition_in("a,c,e\nb,d,f", "b,d,f") == "drive=b"
  expect condition_in("a,c,e\na,d,f", "a,d,f") == "door=d"
  expect condition_in("a,c,e\nb,c,f\na,d,f\nb,d,e", "a,c,e") == "drive=a and door=c"
  expect condition_in("a,c,e\nb,c,f\na,c,f\nb,d,e", "a,c,e") == "drive=a and controller=e"
}

test "clauses are merged only by their last option, and sorted by bytes" {
  expect condition_in(full, `"b,a",c,"e,f"`) == "door=c"
  expect condition_in(full, `"b,a",c,e` + "\n" + `b,d,"f,e"`)
    == "drive=a and door=c and controller=e; drive=b and door=c and controller=e; "
      + "drive=b and door=d and controller=e,f"
  expect condition_in(`"é,a9,a10,Z,x",c,e`, `"é,a9,a10,Z",c,e`) == "drive=Z,a10,a9,é"
}

// One name starts another, and one is a word that conditions use.
table Name | text: Str {
  short    | "a"
  long     | "a-1"
  capital  | "Z"
  joiner   | "and"
}

type Row { drive: Name, door: Name, controller: Name, is_selected: Bool }

fn compare_with_model(rows: [Row]) {
  listed = rows.map(row => [row.drive, row.door, row.controller].map(name => Text(name.text)))
  chosen = listed.filter(types => rows[listed.find(types) else panic("it's listed")].is_selected)
  if chosen.is_empty() { return }

  catalog = catalog_of(listed.map(types => types.join(",")).join("\n"))
  selected = catalog_of(chosen.map(types => types.join(",")).join("\n")).elevators
  condition = Selector.new(catalog).condition_for(selected)
  expect (condition?.written else "every elevator") == plain_condition(listed, chosen)

  found = condition else return
  pasted = Condition.parse(found.written)
  expect pasted == found
  expect catalog.elevators.filter(elevator => pasted.holds(elevator)) == selected
}

test "a condition matches a plain model's, and reads back as its selection" (rows: List<Row>) {
  compare_with_model(rows)
}

// Each of the eight elevators is left out, listed or selected.
test "a condition matches the model's for every catalog with two types for each option" {
  names = [Name.long, :short]
  for number in 0..3.pow(8) {
    var rows = List<Row>()
    for at in 0..8 {
      state = number / 3.pow(at) % 3
      if state == 0 { continue }
      (drive, door, controller) = (names[at / 4], names[at / 2 % 2], names[at % 2])
      rows.push(Row { drive, door, controller, is_selected: state == 2 })
    }

    compare_with_model(rows)
  }
}
