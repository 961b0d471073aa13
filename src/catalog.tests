import ./samples { lines_of, master_of }

const header = "drive,door,controller\n"

fn elevators_in(text: Str) -> List<Text> {
  Catalog.parse(text).elevators.map(each => "{each.drive} {each.door} {each.controller}")
}

test "a row stands for every combination of its types, and each elevator counts once" {
  expect elevators_in("{header}\"a, b,a\",c,\"d,e\"\nb,\"c,f\",e\n")
    == ["a c d", "a c e", "b c d", "b c e", "b f e"]
}

test "a catalog is read like the orders" {
  expect elevators_in(
    "\u{feff}Family,Door, drive ,controller\r\n\r\n,,,\r\nLow rise, side,mrl,can \r\n"
  ) == ["mrl side can"]
  expect Catalog.parse("{header}a,b,c\na,b\n") fails BadSheet { line: 3, .. }
}

test "a catalog needs its columns, its cells and an elevator" {
  expect Catalog.parse("drive,controller\na,b\n") fails BadSheet {
    line: 1,
    message: "there's no column named door",
  }

  expect Catalog.parse("{header}a,b,c\na,b, \n") fails BadSheet {
    line: 3,
    message: "the controller is blank",
  }

  expect Catalog.parse("{header},,\n") fails BadSheet {
    line: 1,
    message: "the catalog has no elevators",
  }
}

test "a name that couldn't stand in a condition is refused" {
  name =
    each("", "a b", "a;b", "a=b", "a|b", "*", "a\u{ad}b", "a\nb", "a\u{1}", "a\u{7f}", "\u{ffff}")
  expect Catalog.parse("{header}a,\"b,{name}\",c\n") fails BadSheet {
    line: 2,
    message: "\"{name}\" isn't the name of a type",
  }
}

fn cell_of(count: Int) -> Text {
  "\"{List.filled_by(count, number => "t{number}").join(",")}\""
}

test "10,000 elevators are allowed, however often they're listed, and no more" {
  row = "{cell_of(100)},{cell_of(10)},{cell_of(10)}\n"
  expect Catalog.parse("{header}{row}{row}").elevators.size == 10_000
  expect Catalog.parse("{header}{row}{row}a,b,c\n") fails BadSheet {
    line: 4,
    message: "the catalog has over 10,000 elevators",
  }
}

test "a row for billions of combinations isn't worked through" {
  wide = cell_of(2000)
  expect Catalog.parse("{header}{wide},{wide},{wide}\n") fails BadSheet { line: 2, .. }

  same = "\"{"a,".repeat(2000)}a\""
  expect elevators_in("{header}{same},{same},{same}\n") == ["a a a"]
}

test "each type that the catalog lacks for its option is reported, once for each line" {
  catalog = Catalog.parse("{header}traction,center,relay\nhydraulic,side,can\n")
  master = master_of("""
    <section condition='drive=hydraulic and door=center'>
      <para condition='door=swing; door=swing,relay'/><para condition='door=swing'/>
      <para condition='door=swing and drive=traction,Traction'/>
    </section>
    """)
  expect lines_of(catalog.missing_types(master.book)) == [
    `2: the catalog has no door type "swing"`,
    `2: the catalog has no door type "relay"`,
    `3: the catalog has no drive type "Traction"`,
    `3: the catalog has no door type "swing"`,
  ]
}
