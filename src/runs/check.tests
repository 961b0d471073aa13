// Whole runs of --check.
import server/scenarios { CommandResult, read_file, run_command, start_command, write_file }
import ../main { check_command, refusal, with_catalog, with_tool }

test "the check gives each reason once, with the elevators that have it" with scenarios {
  body = """
    <warning id="drift" condition="drive=traction"><para>The car can run upward during <xref linkend="brake"/>.</para></warning>
    <procedure><step><para>Lock the main switch.</para></step>
    <step id="brake" condition="drive=traction,gearless"><para>Ease the brake.</para></step>
    </procedure>
    """
  with_catalog(body, () => {
    expect run_command(check_command) == CommandResult {
      exit_code: 1,
      stdout: """
        Elevators: 10, withheld: 4

        Reasons to withhold:
          m.xml:4: step "brake" is kept, but warning "drift" on line 2 is cut
            for drive=gearless

        """,
    }
  })
}

test "spare warnings, unused passages and fixed numbers don't fail the check" with scenarios {
  body = """
    <warning id="oil"><para>Oil may be hot.</para></warning>
    <procedure><step><para>Lock the main switch.</para></step>
    <step condition="drive=hydraulic"><para>Read <xref linkend="oil"/>, and bleed the ram.</para></step>
    </procedure>
    <para condition="drive=hydraulic and controller=can">Reset the valve board.</para>
    <para>If it fails, repeat step 1.</para>
    """
  with_catalog(body, () => {
    expect run_command(check_command) == CommandResult {
      stdout: """
        Elevators: 10, withheld: 0

        Spare warnings:
          m.xml:2: warning "oil" is kept, but all its steps are cut
            for drive=gearless,traction

        Passages that no elevator uses:
          m.xml:6: para for drive=hydraulic and controller=can

        Step numbers that can't be updated:
          m.xml:7: the number 1 is printed as it's typed

        """,
    }
  })
}

test "each reason's condition has as few options as it can" with scenarios {
  body = """
    <para id="b" condition="drive=hydraulic and door=center">Never built.</para>
    <para id="a" condition="drive=hydraulic and door=center">Nor this.</para>
    <para><xref linkend="b" condition="door=swing"/><xref linkend="a"/><xref linkend="a"/></para>
    <para condition="drive=gearless; drive=hydraulic and door=side"><xref linkend="a"/></para>
    <para condition="door=center and controller=can"><xref linkend="a"/></para>
    <para condition="drive=traction and door=side and controller=can; door=swing"><xref linkend="a"/></para>
    """
  with_catalog(body, () => {
    expect run_command(check_command) == CommandResult {
      exit_code: 1,
      stdout: """
        Elevators: 10, withheld: 10

        Reasons to withhold:
          m.xml:4: xref points to para "a" on line 3, which is cut
            for every elevator
          m.xml:4: xref points to para "b" on line 2, which is cut
            for door=swing
          m.xml:5: xref points to para "a" on line 3, which is cut
            for drive=gearless and door=center,side; drive=hydraulic and door=side
          m.xml:6: xref points to para "a" on line 3, which is cut
            for door=center and controller=can
          m.xml:7: xref points to para "a" on line 3, which is cut
            for drive=hydraulic and door=swing and controller=relay; drive=traction and door=side and controller=can

        Passages that no elevator uses:
          m.xml:2: para "b" for drive=hydraulic and door=center
          m.xml:3: para "a" for drive=hydraulic and door=center

        """,
    }
  })
}

test "a type that no condition names hides an elevator's other reasons, as in a run"
    with scenarios {
  with_tool(() => {
    write_file(
      "c.csv",
      "drive,door,controller\ntraction,center,relay\ntraction,side,can\nwinding,swing,push\n",
    )
    write_file(
      "m.xml",
      """
        <book>
        <para id="a" condition="drive=traction and door=center">Oil the gear.</para>
        <para condition="door=side,swing">See <xref linkend="a"/>.</para>
        </book>
        """,
    )
    expect run_command(check_command) == CommandResult {
      exit_code: 1,
      stdout: """
        Elevators: 3, withheld: 2

        Reasons to withhold:
          m.xml:1: no condition names the drive type "winding", only traction
            for drive=winding
          m.xml:3: xref points to para "a" on line 2, which is cut
            for door=side

        """,
    }
  })
}

test "the check refuses the same bad input as a run" with scenarios {
  with_catalog(`<para condition="drive=hydralic"/>`, () => {
    expect run_command(check_command)
      == refusal(`m.xml:2: the catalog has no drive type "hydralic"`)
    write_file("m.xml", "<book>\n</para>")
    expect run_command(check_command) == refusal("m.xml:2: mismatched tag")
    write_file("m.xml", "<book><para>Lock the main switch.</para></book>\n")
    write_file(
      "c.csv",
      "drive,door,controller\ntraction,center,relay\ntraction gearless,side,can\n",
    )
    expect run_command(check_command)
      == refusal(`c.csv:3: "traction gearless" isn't the name of a type`)
  })
}

test "the check needs a catalog and takes no orders, and a run needs all its files" with scenarios {
  with_catalog("", () => {
    expect run_command(check_command) == CommandResult { stdout: "Elevators: 10, withheld: 0\n" }
    for files in ["m.xml", "m.xml o.csv out"] {
      expect run_command("--check {files}") == refusal("--check needs --catalog (see --help)")
    }

    for files in ["o.csv", "o.csv out"] {
      expect run_command("{check_command} {files}")
        == refusal("--check takes no ORDERS or OUT (see --help)")
    }

    for command in ["m.xml", "m.xml o.csv", "--catalog c.csv m.xml"] {
      expect run_command(command)
        == refusal("too few arguments for MASTER ORDERS OUT: expected 3 (see --help)")
    }

    expect read_file("out/T.xml") is none
  })
}

test "a check whose report is lost doesn't pass" with scenarios {
  with_catalog("", () => {
    process = start_command(check_command)
    process.close_output()
    expect process.wait_for_exit(10s) == 3
  })
}
