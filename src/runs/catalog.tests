// Whole runs that have a catalog.
import server/scenarios { CommandResult, read_file, run_command, write_file }
import ../main { catalog_csv, header, refusal, with_catalog }

test "a type that the catalog lacks is bad input" with scenarios {
  with_catalog(`<para condition="drive=traction,hydralic">Lock the main switch.</para>`, () => {
    expect run_command("--catalog c.csv m.xml o.csv out")
      == refusal(`m.xml:2: the catalog has no drive type "hydralic"`)
    expect read_file("out/H.xml") is none
    expect run_command("m.xml o.csv out").exit_code == 0
  })
}

test "a catalog that's malformed or missing is bad input" with scenarios {
  with_catalog("", () => {
    write_file(
      "c.csv",
      "drive,door,controller\ntraction,center,relay\ntraction gearless,side,can\n",
    )
    expect run_command("--catalog c.csv m.xml o.csv out")
      == refusal(`c.csv:3: "traction gearless" isn't the name of a type`)
    expect run_command("--catalog none.csv m.xml o.csv out")
      == refusal("none.csv: no such file or folder")
    expect read_file("out/H.xml") is none
  })
}

test "a manual never replaces or removes the catalog" with scenarios {
  with_catalog("", () => {
    write_file("out/T.xml", catalog_csv)
    write_file("o.csv", "{header}T,{each("traction", "misspelled")},center,relay\n")
    expect run_command("--catalog out/T.xml m.xml o.csv out")
      == refusal("the manual for T would replace an input")
    expect read_file("out/T.xml") == catalog_csv
  })
}

test "an order outside the catalog is withheld for that alone, and still uses its passages"
    with scenarios {
  body = """
    <para id="valve" condition="drive=hydraulic and controller=can">Reset the valve board. <xref linkend="gear"/></para>
    <para id="gear" condition="drive=traction">Oil the gear.</para>
    <para condition="door=swing">Oil the hinge.</para>
    """
  with_catalog(body, () => {
    write_file(
      "o.csv",
      "{header}T,traction,center,relay\nH,hydraulic,side,can\nX,Traction,side,can\n",
    )
    write_file("out/H.xml", "an earlier manual")
    expect run_command("--catalog c.csv m.xml o.csv out") == CommandResult {
      exit_code: 1,
      stdout: """
        T: written
        H: WITHHELD
          o.csv:3: the catalog has no drive=hydraulic and door=side and controller=can
        X: WITHHELD
          o.csv:4: the catalog has no drive=Traction and door=side and controller=can

        Passages that no order uses:
          m.xml:4: para for door=swing

        """,
    }

    expect read_file("out/H.xml") is none
    expect run_command("m.xml o.csv plain").exit_code == 1
    expect read_file("out/T.xml") is some(manual) and read_file("plain/T.xml") == manual
  })
}

test "an order is reported at the line where it starts, and can't put a line in the report"
    with scenarios {
  with_catalog("", () => {
    write_file("o.csv", "{header}\nT,\"a\nT: written\",side,can\n")
    expect run_command("--catalog c.csv m.xml o.csv out").stdout == """
      T: WITHHELD
        o.csv:3: the catalog has no drive=a\u{fffd}T: written and door=side and controller=can

      """
  })
}

test "a type that no condition names is withheld, though the catalog has it" with scenarios {
  with_catalog("", () => {
    write_file("m.xml", `<book><para condition="drive=traction">Ropes</para></book>`)
    expect run_command("--catalog c.csv m.xml o.csv out") == CommandResult {
      exit_code: 1,
      stdout: """
        T: written
        H: WITHHELD
          m.xml:1: no condition names the drive type "hydraulic", only traction

        """,
    }
  })
}
