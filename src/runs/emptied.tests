// Whole runs that leave out emptied lists and sections.
import server/scenarios { CommandResult, read_file, run_command, write_file }
import ../main { check_command, declaration, each_drive, header, run_for_each_drive, with_tool }

test "an emptied list is left out and reported" with scenarios {
  body = """
    <para>Bring <itemizedlist><title>Oils</title>
    <listitem condition="drive=traction"><para>Gear oil</para></listitem>
    <listitem condition="drive=hydraulic"><para>ISO 46</para></listitem>
    </itemizedlist> your tools.</para>
    <orderedlist id="ropes">
    <listitem condition="drive=traction,gearless"><para>Count the broken wires.</para></listitem>
    </orderedlist>
    <variablelist>
    <varlistentry condition="drive=hydraulic"><term>V1</term><listitem><para>Lowering valve</para></listitem></varlistentry>
    </variablelist>
    """
  with_tool(() => {
    expect run_for_each_drive(body) == CommandResult {
      stdout: """
        T: written
          m.xml:9: variablelist is left out, since the cut has emptied it
        G: written
          m.xml:2: itemizedlist is left out, since the cut has emptied it
          m.xml:9: variablelist is left out, since the cut has emptied it
        H: written
          m.xml:6: orderedlist "ropes" is left out, since the cut has emptied it

        """,
    }

    expect read_file("out/G.xml") == declaration + """
      <book>
      <para>Bring  your tools.</para>
      <orderedlist id="ropes">
      <listitem><para>Count the broken wires.</para></listitem>
      </orderedlist>

      </book>

      """
  })
}

test "an emptied section is left out and reported, but not one that's empty in the master"
    with scenarios {
  master = """
    <book xmlns="http://docbook.org/ns/docbook" version="5.0" condition="drive=traction,gearless,hydraulic">
    <chapter><title>Drive</title>
    <section xml:id="oil"><title>Oil</title><subtitle>Monthly</subtitle><titleabbrev>Oil</titleabbrev>
    <info><pubdate>2027</pubdate></info><indexterm><primary>oil</primary></indexterm>
    <!-- A gearless machine has none. -->
    <para condition="drive=traction,hydraulic">Check the level.</para>
    </section>
    <section xml:id="notes"><title>Your notes</title></section>
    </chapter>
    </book>
    """
  with_tool(() => {
    write_file("m.xml", master)
    write_file("o.csv", each_drive)
    expect run_command("m.xml o.csv out") == CommandResult {
      stdout: """
        T: written
        G: written
          m.xml:3: section "oil" is left out, since the cut has emptied it
        H: written

        """,
    }

    expect read_file("out/G.xml") == declaration + """
      <book xmlns="http://docbook.org/ns/docbook" version="5.0">
      <chapter><title>Drive</title>

      <section xml:id="notes"><title>Your notes</title></section>
      </chapter>
      </book>

      """
  })
}

test "only the outermost emptied list or section is reported" with scenarios {
  body = """
    <chapter><title>Safety</title><para>Lock out first.</para></chapter>
    <appendix id="fluids"><appendixinfo><date>2027</date></appendixinfo><title>Fluids</title>
    <sect1 id="gear"><title>Gear</title>
    <sect2><title>Grades</title>
    <itemizedlist><listitem condition="drive=traction"><para>ISO 220</para></listitem></itemizedlist>
    </sect2></sect1>
    <sect1 id="tank"><sect1info><date>2027</date></sect1info><title>Tank</title>
    <para condition="drive=hydraulic">ISO 46</para></sect1>
    </appendix>
    """
  with_tool(() => {
    expect run_for_each_drive(body) == CommandResult {
      stdout: """
        T: written
          m.xml:8: sect1 "tank" is left out, since the cut has emptied it
        G: written
          m.xml:3: appendix "fluids" is left out, since the cut has emptied it
        H: written
          m.xml:4: sect1 "gear" is left out, since the cut has emptied it

        """,
    }

    expect read_file("out/G.xml") == declaration + """
      <book>
      <chapter><title>Safety</title><para>Lock out first.</para></chapter>

      </book>

      """
  })
}

test "a section with any content left stays, and so does any other element" with scenarios {
  body = """
    <section><title>A</title><note><para>Ask us.</para></note><para condition="drive=traction">Oil it.</para></section>
    <section><title>B</title><para><phrase condition="drive=traction">Oil it.</phrase></para></section>
    <section><title>C</title>Ask us.<para condition="drive=traction">Oil it.</para></section>
    <sidebar><title>D</title><para condition="drive=traction">Oil it.</para></sidebar>
    <section><title>E</title><indexterm condition="drive=traction"><primary>oil</primary></indexterm></section>
    <section id="f"><title>F</title><para condition="drive=traction,gearless">Check the ropes.</para></section>
    """
  with_tool(() => {
    expect run_for_each_drive(body) == CommandResult {
      stdout: """
        T: written
        G: written
        H: written
          m.xml:7: section "f" is left out, since the cut has emptied it

        """,
    }
  })
}

test "the root is never left out" with scenarios {
  master = """
    <chapter condition="drive=traction,gearless,hydraulic"><title>Machine room</title>
    <section id="gear"><title>Gear</title><para condition="drive=traction">Oil it.</para></section>
    <section condition="drive=hydraulic"><title>Tank</title><para>Fill it.</para></section>
    </chapter>
    """
  with_tool(() => {
    write_file("m.xml", master)
    write_file("o.csv", each_drive)
    expect run_command("m.xml o.csv out") == CommandResult {
      stdout: """
        T: written
        G: written
          m.xml:2: section "gear" is left out, since the cut has emptied it
        H: written
          m.xml:2: section "gear" is left out, since the cut has emptied it

        """,
    }

    expect read_file("out/G.xml") == declaration + """
      <chapter><title>Machine room</title>


      </chapter>

      """
  })
}

test "what's left out is listed among the spare warnings, and only for a written manual"
    with scenarios {
  body = """
    <section id="gear"><title>Gear</title><para condition="drive=traction">Oil it.</para></section>
    <itemizedlist><listitem condition="drive=traction"><para>Oil can</para></listitem></itemizedlist><warning id="drift" condition="drive=traction,hydraulic"><para>The car can run away in <xref linkend="brake" condition="drive=traction"/>.</para></warning>
    <section id="ropes"><title>Ropes</title><para condition="drive=traction,gearless">Check them.</para></section>
    <procedure><step><para>Lock out.</para></step>
    <step id="brake" condition="drive=traction,gearless"><para>Ease the brake.</para></step></procedure>
    """
  with_tool(() => {
    expect run_for_each_drive(body) == CommandResult {
      exit_code: 1,
      stdout: """
        T: written
        G: WITHHELD
          m.xml:6: step "brake" is kept, but warning "drift" on line 3 is cut
        H: written
          m.xml:2: section "gear" is left out, since the cut has emptied it
          m.xml:3: warning "drift" is kept, but all its steps are cut
          m.xml:3: itemizedlist is left out, since the cut has emptied it
          m.xml:4: section "ropes" is left out, since the cut has emptied it

        """,
    }

    write_file("c.csv", "drive,door,controller\n\"traction,gearless,hydraulic\",center,relay\n")
    expect run_command(check_command) == CommandResult {
      exit_code: 1,
      stdout: """
        Elevators: 3, withheld: 1

        Reasons to withhold:
          m.xml:6: step "brake" is kept, but warning "drift" on line 3 is cut
            for drive=gearless

        Spare warnings:
          m.xml:3: warning "drift" is kept, but all its steps are cut
            for drive=hydraulic

        """,
    }
  })
}

test "a tagged section that's emptied still counts as used" with scenarios {
  master = """
    <book condition="drive=traction,gearless,hydraulic">
    <para>Lock out first.</para>
    <section id="ropes" condition="drive=traction,gearless"><title>Ropes</title>
    <para condition="drive=traction">Check the sheave.</para>
    </section>
    </book>
    """
  with_tool(() => {
    write_file("m.xml", master)
    write_file("o.csv", "{header}G,gearless,center,relay\n")
    expect run_command("m.xml o.csv out") == CommandResult {
      stdout: """
        G: written
          m.xml:3: section "ropes" is left out, since the cut has emptied it

        Passages that no order uses:
          m.xml:4: para for drive=traction

        """,
    }
  })
}

test "a reference to an emptied section withholds the manual, and fails the check" with scenarios {
  body = """
    <para>First see <xref linkend="oil"/>.</para>
    <section id="oil"><title>Oil</title><para condition="drive=traction,hydraulic">Check it.</para></section>
    """
  reason = `m.xml:2: xref points to section "oil" on line 3, which is cut`
  with_tool(() => {
    write_file("out/G.xml", "an earlier manual")
    expect run_for_each_drive(body)
      == CommandResult { exit_code: 1, stdout: "T: written\nG: WITHHELD\n  {reason}\nH: written\n" }
    expect read_file("out/G.xml") is none
    expect run_command("--check --catalog o.csv m.xml") == CommandResult {
      exit_code: 1,
      stdout: "Elevators: 3, withheld: 1\n\nReasons to withhold:\n  {reason}\n    for drive=gearless\n",
    }
  })
}
