// Whole runs that update step numbers, or report them.
import server/scenarios { CommandResult, read_file }
import ../main { run_for_each_drive, with_tool }

test "step numbers are updated, left to the stylesheet or reported at their own line"
    with scenarios {
  body = """
    <procedure>
    <step condition="drive=traction"><para>Oil the gear.</para></step>
    <step id="a"><para>Run the car.</para></step>
    <step><para>Do <link linkend="a">step 2 a second time</link>, on page <xref linkend="a" xrefstyle="select: page"/>.</para></step>
    </procedure>
    <para>If it fails,<!-- checked
    against the
    drawing -->
    repeat step 3.</para>
    """
  with_tool(() => {
    expect run_for_each_drive(body) == CommandResult {
      stdout: """
        T: written
        G: written
        H: written

        Step numbers that can't be updated:
          m.xml:10: the number 3 is printed as it's typed

        """,
    }

    expect read_file("out/H.xml") is some(manual)
      and manual.contains(`step 1 a second time</link>, on page <xref linkend="a" xrefstyle=`)
  })
}

test "a voltage or a count in a link stays as it's typed, and is reported" with scenarios {
  body = """
    <procedure>
    <step condition="drive=traction"><para>Oil it.</para></step>
    <step id="s"><para>Test it.</para></step>
    <step><para>Do <link linkend="s">the two-step 24V test</link>.</para></step>
    <step><para><link linkend="s">Repeat this step 3 times</link>.</para></step>
    <step><para>Do <link linkend="s">step 2 again</link>.</para></step>
    <step><para>Log the result <link linkend="s">(Step 7)</link>.</para></step>
    </procedure>
    """
  with_tool(() => {
    expect run_for_each_drive(body) == CommandResult {
      stdout: """
        T: written
        G: written
        H: written

        Step numbers that can't be updated:
          m.xml:5: the number 24V is printed as it's typed
          m.xml:6: the number 3 is printed as it's typed

        """,
    }

    for text in ["the two-step 24V test", "Repeat this step 3 times", "step 1 again", "(Step 1)"] {
      expect read_file("out/H.xml") is some(manual) and manual.contains(">{text}</link>")
    }
  })
}

test "a link to a substep is updated only if it spells the number as the master does"
    with scenarios {
  body = """
    <procedure><step condition="drive=traction"><para>Oil the gear.</para></step>
    <step><para>Test the doors.</para><substeps><step condition="drive=traction"><para>Open them.</para></step>
    <step id="s"><para>Close them.</para></step></substeps></step></procedure>
    <para>See <xref linkend="s"/>, <link linkend="s">2.b</link> and <link linkend="s">step 2.b above</link>.</para>
    <para>Then <link linkend="s">see step 2b</link>.</para>
    <para>Repeat <link linkend="s">step b</link>.</para>
    """
  with_tool(() => {
    expect run_for_each_drive(body) == CommandResult {
      stdout: """
        T: written
        G: written
        H: written

        Step numbers that can't be updated:
          m.xml:6: the number 2b is printed as it's typed
          m.xml:7: the number b is printed as it's typed

        """,
    }

    for text in ["Step 1.a", "1.a", "step 1.a above", "see step 2b", "step b"] {
      expect read_file("out/H.xml") is some(manual) and manual.contains(">{text}</link>")
    }
  })
}
