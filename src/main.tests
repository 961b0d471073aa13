// These tests run the real main on a simulated machine. Those here are about the files, the report
// and the exit codes. Those in runs/ take one subject each, and share the helpers below.
import server/scenarios {
  CommandResult, check_all_or_nothing, check_concurrent, power_loss, read_file, run_command,
  start_command, write_file,
}

pub const declaration = "<?xml version=\"1.0\" encoding=\"UTF-8\"?>\n"
pub const header = "order,drive,door,controller\n"
pub const check_command = "--check --catalog c.csv m.xml"

pub const each_drive =
  "{header}T,traction,center,relay\nG,gearless,center,relay\nH,hydraulic,center,relay\n"

pub const catalog_csv = """
  drive,door,controller,family
  "traction, gearless","center,side","relay,can",Tower
  hydraulic,"side,swing",relay,Low rise
  traction,side,can,Listed again

  """

// The machine starts with a master, m.xml, and a traction and a hydraulic order in o.csv.
pub fn with_tool(scene: fn()) {
  master = `<book><para condition="drive=traction">Ropes</para><para condition="drive=hydraulic">Oil</para></book>`
  orders = "{header}T,traction,center,relay\nH,hydraulic,side,relay\n"
  scenarios.run(main, autostart: false, files: [("m.xml", master), ("o.csv", orders)], scene)
}

// The body starts on the master's second line.
pub fn with_catalog(body: Str, scene: fn()) {
  all_types = "drive=traction,gearless,hydraulic; door=center,side,swing; controller=relay,can"
  with_tool(() => {
    write_file("c.csv", catalog_csv)
    write_file("m.xml", "<book condition=\"{all_types}\">\n{body}\n</book>\n")
    scene()
  })
}

// The body starts on the master's second line.
pub fn run_for_each_drive(body: Str) -> CommandResult {
  write_file("m.xml", "<book condition=\"drive=traction,gearless,hydraulic\">\n{body}\n</book>\n")
  write_file("o.csv", each_drive)
  run_command("m.xml o.csv out")
}

pub fn refusal(message: Str) -> CommandResult {
  CommandResult { exit_code: 2, stderr: "manuals: {message}\n" }
}

// What a run writes and reports

test "each order gets its own manual" with scenarios {
  with_tool(() => {
    expect run_command("m.xml o.csv out") == CommandResult { stdout: "T: written\nH: written\n" }
    expect read_file("out/T.xml") == "{declaration}<book><para>Ropes</para></book>\n"
    expect read_file("out/H.xml") == "{declaration}<book><para>Oil</para></book>\n"
  })
}

test "orders whose numbers look alike don't share a file" with scenarios {
  with_tool(() => {
    write_file("o.csv", "{header}A,traction,a,a\nA.xml,hydraulic,a,a\nA.,other,a,a\n")
    expect run_command("m.xml o.csv out").exit_code == 1
    expect read_file("out/A.xml") == "{declaration}<book><para>Ropes</para></book>\n"
    expect read_file("out/A.xml.xml") == "{declaration}<book><para>Oil</para></book>\n"
  })
}

test "a withheld manual is removed, and the other orders go ahead" with scenarios {
  with_tool(() => {
    expect run_command("m.xml o.csv out").exit_code == 0
    write_file(
      "m.xml",
      "<book><xref linkend='oil'/>\n<para id='oil' condition='door=side'/><para condition='door=center'/></book>",
    )
    expect run_command("m.xml o.csv out") == CommandResult {
      exit_code: 1,
      stdout: """
        T: WITHHELD
          m.xml:1: xref points to para "oil" on line 2, which is cut
        H: written

        """,
    }

    expect read_file("out/T.xml") is none
    expect read_file("out/H.xml")
      == "{declaration}<book><xref linkend=\"oil\"/>\n<para id=\"oil\"/></book>\n"
  })
}

test "an elevator that the root doesn't apply to gets no manual, and uses no passage"
    with scenarios {
  master = """
    <book condition="drive=traction,gearless">
    <para>Check the ropes.</para>
    <para condition="drive=hydraulic">Bleed the ram.</para>
    </book>
    """
  with_tool(() => {
    write_file("m.xml", master)
    write_file("o.csv", each_drive)
    expect run_command("m.xml o.csv out") == CommandResult {
      exit_code: 1,
      stdout: """
        T: written
        G: written
        H: WITHHELD
          m.xml:1: book doesn't apply to this elevator

        Passages that no order uses:
          m.xml:3: para for drive=hydraulic

        """,
    }
  })
}

test "unused passages and fixed numbers are reported, and withhold nothing" with scenarios {
  with_tool(() => {
    write_file(
      "m.xml",
      "<book>Repeat step 2.\n<para condition='controller=relay'/><para condition='controller=can'/></book>",
    )
    expect run_command("m.xml o.csv out") == CommandResult {
      stdout: """
        T: written
        H: written

        Passages that no order uses:
          m.xml:2: para for controller=can

        Step numbers that can't be updated:
          m.xml:1: the number 2 is printed as it's typed

        """,
    }
  })
}

test "the master can't put a line of its own in the report" with scenarios {
  with_tool(() => {
    write_file("m.xml", "<book id='a&#10;T: written&#10;' condition='door=side'/>")
    expect run_command("m.xml o.csv out") == CommandResult {
      exit_code: 1,
      stdout: """
        T: WITHHELD
          m.xml:1: book "a\u{fffd}T: written\u{fffd}" doesn't apply to this elevator
        H: written

        """,
    }
  })
}

// Bad input

test "bad input is refused before anything is written" with scenarios {
  with_tool(() => {
    write_file("bad.xml", "<book>\n</para>")
    write_file("bad.csv", "{header}T,traction,center,relay\nH,,side,relay\n")
    expect run_command("bad.xml o.csv out") == refusal("bad.xml:2: mismatched tag")
    expect run_command("m.xml bad.csv out") == refusal("bad.csv:3: the drive is blank")
    expect run_command("none.xml o.csv out") == refusal("none.xml: no such file or folder")
    expect read_file("out/T.xml") is none
  })
}

test "two orders whose numbers differ only in case are refused" with scenarios {
  with_tool(() => {
    write_file("o.csv", "{header}E-1,traction,center,relay\ne-1,hydraulic,center,relay\n")
    expect run_command("m.xml o.csv out") == refusal("o.csv:3: order e-1 is also on line 2")
  })
}

test "misspelled markup is refused, and its attribute is named" with scenarios {
  with_tool(() => {
    expect run_for_each_drive(`<para Condition="drive=traction">Oil the gear.</para>`)
      == refusal("m.xml:2: write the Condition attribute in lower case")

    body = """
      <para role="wide;choice:a" condition="drive=traction">Oil the gear.</para>
      <para role="wide;choice:a" condition="drive=hydraulic">Top up the tank.</para>
      """
    message = "a role attribute with a choice can't have a semicolon, so use a space"
    expect run_for_each_drive(body) == refusal("m.xml:2: {message}\nmanuals: m.xml:3: {message}")
  })
}

test "a manual never replaces the master" with scenarios {
  with_tool(() => {
    before = read_file("m.xml")
    write_file("o.csv", "{header}m,traction,center,relay\n")
    expect run_command("m.xml o.csv .") == refusal("the manual for m would replace an input")
    expect read_file("m.xml") == before
  })
}

test "a withheld order never removes the list of orders" with scenarios {
  with_tool(() => {
    write_file("list.xml", "{header}list,misspelled,center,relay\n")
    expect run_command("m.xml list.xml .") == refusal("the manual for list would replace an input")
    expect read_file("list.xml") is not none
  })
}

// Failures, and two runs at once

const withheld_order = "{header}T,misspelled,center,relay\n"

test "a manual that can't be saved is an error" with scenarios {
  with_tool(() => {
    write_file("out/H.xml/in-the-way", "")
    expect run_command("m.xml o.csv out")
      == CommandResult { exit_code: 3, stderr: "manuals: out/H.xml: it's a folder\n" }
  })
}

test "a manual that can't be removed is an error, and isn't reported as withheld" with scenarios {
  with_tool(() => {
    write_file("o.csv", withheld_order)
    write_file("out/T.xml/in-the-way", "")
    expect run_command("m.xml o.csv out")
      == CommandResult { exit_code: 3, stderr: "manuals: out/T.xml: the folder isn't empty\n" }
  })
}

test "if the report is lost, the work is still done, and the exit code says so" with scenarios {
  with_tool(() => {
    process = start_command("m.xml o.csv out")
    process.close_output()
    expect process.wait_for_exit(10s) == 3
    expect read_file("out/H.xml") == "{declaration}<book><para>Oil</para></book>\n"
  })
}

test "whatever fails, a manual is the old one or the new one" with scenarios {
  with_tool(() => {
    write_file("o.csv", "{header}T,traction,center,relay\n")
    write_file("out/T.xml", "an earlier manual")
    check_all_or_nothing("m.xml o.csv out")
  })
}

test "a withheld manual doesn't come back after a power loss, and other files stay" with scenarios {
  with_tool(() => {
    write_file("o.csv", withheld_order)
    write_file("out/T.xml", "an earlier manual")
    write_file("out/other.xml", "no listed order's")
    expect run_command("m.xml o.csv out").stdout.starts_with("T: WITHHELD\n")
    power_loss()
    expect read_file("out/T.xml") is none
    expect read_file("out/other.xml") == "no listed order's"
  })
}

test "two runs at once don't mix their manuals" with scenarios {
  with_tool(() => {
    write_file("newer.xml", "<book>Newer</book>")
    check_concurrent("m.xml o.csv out", "newer.xml o.csv out")
  })
}

test "a run that withholds and one that writes take turns" with scenarios {
  with_tool(() => {
    write_file("misspelled.csv", "{withheld_order}H,misspelled,side,relay\n")
    (first, second) = each(("o.csv", "misspelled.csv"), ("misspelled.csv", "o.csv"))
    check_concurrent("m.xml {first} out", "m.xml {second} out")
  })
}
