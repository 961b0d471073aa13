// Whole runs in which a citation could lose its entry.
import server/scenarios { CommandResult }
import ../main { run_for_each_drive, with_tool }

test "a citation can't lose its bibliography entry" with scenarios {
  body = """
    <para>Test as in <citation> EN  81-1 </citation>.</para>
    <para>See <citation>Parts</citation> and <citation>ISO 4190</citation>.</para>
    <bibliography>
    <bibliomixed condition="drive=traction,gearless"><abbrev>EN 81-1</abbrev> Electric lifts.</bibliomixed>
    <biblioentry condition="drive=traction"><abbrev>Parts</abbrev><title>Geared parts</title></biblioentry>
    <biblioentry condition="drive=gearless"><abbrev>Parts</abbrev><title>Gearless parts</title></biblioentry>
    </bibliography>
    """
  with_tool(() => {
    expect run_for_each_drive(body) == CommandResult {
      exit_code: 1,
      stdout: """
        T: written
        G: written
        H: WITHHELD
          m.xml:2: citation points to bibliomixed on line 5, which is cut
          m.xml:3: citation points to biblioentry on line 6, which is cut

        """,
    }
  })
}

test "an index term or a remark doesn't part a citation from its entry" with scenarios {
  body = """
    <para>See <citation>EN 81<indexterm><primary>codes</primary></indexterm></citation>.</para>
    <para>See <citation>ISO 4190</citation>.</para>
    <bibliography>
    <biblioentry condition="drive=traction,gearless"><abbrev>EN 81</abbrev></biblioentry>
    <biblioentry condition="drive=traction,hydraulic"><abbrev>ISO 4190<remark>Check the edition.</remark></abbrev></biblioentry>
    </bibliography>
    """
  with_tool(() => {
    expect run_for_each_drive(body) == CommandResult {
      exit_code: 1,
      stdout: """
        T: written
        G: WITHHELD
          m.xml:3: citation points to biblioentry on line 6, which is cut
        H: WITHHELD
          m.xml:2: citation points to biblioentry on line 5, which is cut

        """,
    }
  })
}
