// Whole runs that choose among alternatives.
import server/scenarios { CommandResult }
import ../main { run_for_each_drive, with_tool }

test "a manual is withheld if a set of alternatives leaves none, or several" with scenarios {
  body = """
    <para role="choice:pit" condition="drive=traction,gearless">Check the buffer.</para>
    <para role="choice:pit" condition="drive=gearless">Check the spring.</para>
    <procedure><step><para>Move the car.</para><stepalternatives>
    <step condition="drive=traction,hydraulic"><para>Use the hand wheel.</para></step>
    <step condition="drive=hydraulic"><para>Use the hand pump.</para></step>
    </stepalternatives></step></procedure>
    """
  with_tool(() => {
    expect run_for_each_drive(body) == CommandResult {
      exit_code: 1,
      stdout: """
        T: written
        G: WITHHELD
          m.xml:2: choice:pit leaves 2 alternatives, on lines 2, 3
          m.xml:5: stepalternatives leaves no alternative
        H: WITHHELD
          m.xml:2: choice:pit leaves no alternative
          m.xml:5: stepalternatives leaves 2 alternatives, on lines 5, 6

        """,
    }
  })
}
