// These tests run the real main on a simulated machine.
import server/scenarios {
  CommandResult, check_all_or_nothing, check_concurrent, read_file, run_command, write_file,
}
import ./model { Model, Move, orders_csv }

const declaration = "<?xml version=\"1.0\" encoding=\"UTF-8\"?>\n"
const header = "order,drive,door,controller\n"

fn with_tool(scene: fn()) {
  master = `<book><para condition="drive=traction">Ropes</para><para condition="drive=hydraulic">Oil</para></book>`
  orders = "{header}T,traction,center,relay\nH,hydraulic,side,relay\n"
  scenarios.run(main, autostart: false, files: [("m.xml", master), ("o.csv", orders)], scene)
}

test "each order gets its own manual" with scenarios {
  with_tool(() => {
    expect run_command("m.xml o.csv out") == CommandResult { stdout: "T: written\nH: written\n" }
    expect read_file("out/T.xml") == "{declaration}<book><para>Ropes</para></book>\n"
    expect read_file("out/H.xml") == "{declaration}<book><para>Oil</para></book>\n"
  })
}

fn refusal(message: Str) -> CommandResult {
  CommandResult { exit_code: 2, stderr: "manuals: {message}\n" }
}

test "bad input is refused before anything is written" with scenarios {
  with_tool(() => {
    write_file("bad.xml", "<book>\n</para>")
    write_file("bad.csv", "{header}T,traction,center,relay\nH,,side,relay\n")
    expect run_command("bad.xml o.csv out") == refusal("bad.xml:2: mismatched tag")
    expect run_command("m.xml bad.csv out") == refusal("bad.csv:3: the drive is blank")
    expect run_command("none.xml o.csv out") == refusal("none.xml: no such file or folder")
    expect read_file("out/T.xml") is none
  })
}

test "a manual never replaces the master" with scenarios {
  with_tool(() => {
    before = read_file("m.xml")
    write_file("o.csv", "{header}m,traction,center,relay\n")
    expect run_command("m.xml o.csv .") == refusal("the manual for m would replace an input")
    expect read_file("m.xml") == before
  })
}

test "a manual that can't be saved is an error" with scenarios {
  with_tool(() => {
    write_file("out/H.xml/in-the-way", "")
    expect run_command("m.xml o.csv out")
      == CommandResult { exit_code: 3, stderr: "manuals: out/H.xml: it's a folder\n" }
  })
}

test "whatever fails, a manual is the old one or the new one" with scenarios {
  with_tool(() => {
    write_file("o.csv", "{header}T,traction,center,relay\n")
    write_file("out/T.xml", "an earlier manual")
    check_all_or_nothing("m.xml o.csv out")
  })
}

test "two runs at once don't mix their manuals" with scenarios {
  with_tool(() => {
    write_file("newer.xml", "<book>Newer</book>")
    check_concurrent("m.xml o.csv out", "newer.xml o.csv out")
  })
}

test "a withheld manual is removed, and the other orders go ahead" with scenarios {
  with_tool(() => {
    expect run_command("m.xml o.csv out").exit_code == 0
    write_file(
      "m.xml",
      "<book><xref linkend='oil'/>\n<para id='oil' condition='door=side'/><para condition='door=center'/></book>",
    )
    expect run_command("m.xml o.csv out") == CommandResult {
      exit_code: 1,
      stdout: """
        T: WITHHELD
          m.xml:1: xref points to para "oil" on line 2, which is cut
        H: written

        """,
    }

    expect read_file("out/T.xml") is none
    expect read_file("out/H.xml")
      == "{declaration}<book><xref linkend=\"oil\"/>\n<para id=\"oil\"/></book>\n"
  })
}

test "unused passages and fixed numbers are reported, and withhold nothing" with scenarios {
  with_tool(() => {
    write_file(
      "m.xml",
      "<book>Repeat step 2.\n<para condition='controller=relay'/><para condition='controller=can'/></book>",
    )
    expect run_command("m.xml o.csv out") == CommandResult {
      stdout: """
        T: written
        H: written

        Passages that no order uses:
          m.xml:2: para for controller=can

        Step numbers that can't be updated:
          m.xml:1: the number 2 is printed as it's typed

        """,
    }
  })
}

test "the manuals and the unused passages match a plain model's" (moves: List<Move>)
    with scenarios {
  // Generated lists are short, so this gives them a step whose number differs between orders.
  start: List<Move> = [:open(:step, :hydraulic), :close, :open(:step, :untagged), :close]
  model = Model.new(each([], start) + moves)
  with_tool(() => {
    write_file("m.xml", model.master())
    write_file("o.csv", orders_csv)
    outcome = run_command("m.xml o.csv out")
    for order in ["A", "B", "C"] { expect read_file("out/{order}.xml") == model.manual(order) }

    is_any_withheld = ["A", "B", "C"].any(order => model.manual(order) is none)
    expect outcome.exit_code == if is_any_withheld { 1 } else { 0 }

    unused = outcome.stdout.cut_text("Passages that no order uses:\n").1 else ""
    expect unused.lines().map(line => Text(line.cut_text(" for ").0)) == model.unused()
  })
}
