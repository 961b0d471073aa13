// Whole runs in which a table's values could move.
import server/scenarios { CommandResult, read_file, run_command }
import ../main { refusal, run_for_each_drive, with_tool }

test "a table's values stay under their headings" with scenarios {
  body = """
    <table><title>Torques</title><tgroup cols="3"><tbody>
    <row><entry>M12</entry>
    <entry condition="drive=traction,gearless">80 Nm</entry><entry>40 Nm</entry></row>
    <row><entry>M10</entry><entry role="choice:t" condition="drive=traction">50 Nm</entry><entry role="choice:t" condition="drive=gearless,hydraulic">45 Nm</entry><entry><phrase condition="drive=traction">25 Nm</phrase></entry></row>
    <row><entry morerows="1">M8</entry><entry>25 Nm</entry><entry>12 Nm</entry></row>
    <row condition="drive=traction,hydraulic"><entry>20 Nm</entry><entry>10 Nm</entry></row>
    <row condition="drive=traction"><entry morerows="1">M6</entry><entry>10 Nm</entry><entry>5 Nm</entry></row>
    <row condition="drive=traction"><entry>8 Nm</entry><entry>4 Nm</entry></row>
    </tbody></tgroup></table>
    <informaltable>
    <tr condition="drive=traction,gearless"><td rowspan="2">Rails</td><td>Monthly</td></tr>
    <tr><td>Yearly</td></tr>
    <tr condition="drive=traction"><td>Gear</td><td>Yearly</td></tr>
    </informaltable>
    """
  with_tool(() => {
    expect run_for_each_drive(body) == CommandResult {
      exit_code: 1,
      stdout: """
        T: written
        G: WITHHELD
          m.xml:6: entry spans rows of which only some are kept
        H: WITHHELD
          m.xml:3: row is kept, but entry on line 4 is cut
          m.xml:12: td spans rows of which only some are kept

        """,
    }
  })
}

test "two sets of alternative cells may take turns in a row" with scenarios {
  body = """
    <informaltable><tgroup cols="3"><tbody><row><entry>M8</entry>
    <entry role="choice:dry" condition="drive=traction">20 Nm</entry><entry role="choice:oiled" condition="drive=traction">16 Nm</entry>
    <entry role="choice:dry" condition="drive=gearless,hydraulic">40 Nm</entry><entry role="choice:oiled" condition="drive=gearless,hydraulic">32 Nm</entry>
    </row></tbody></tgroup></informaltable>
    """
  with_tool(() => {
    expect run_for_each_drive(body) == CommandResult {
      stdout: """
        T: written
        G: written
        H: written

        """,
    }
  })
}

test "a plain cell between two alternatives is bad input" with scenarios {
  body = """
    <informaltable><tgroup cols="2"><tbody><row>
    <entry role="choice:t" condition="drive=traction">20 Nm</entry>
    <entry>M8</entry>
    <entry role="choice:t" condition="drive=gearless,hydraulic">40 Nm</entry>
    </row></tbody></tgroup></informaltable>
    """
  with_tool(() => {
    refused = refusal(
      "m.xml:5: entry is an alternative to entry on line 3, but entry on line 4 stands between them"
    )
    expect run_for_each_drive(body) == refused
    expect read_file("out/T.xml") is none
    expect run_command("--check --catalog o.csv m.xml") == refused
  })
}

test "alternative cells that span different columns are bad input" with scenarios {
  body = """
    <informaltable><tr>
    <td role="choice:t" condition="drive=traction">20 Nm</td>
    <td role="choice:t" colspan="2" condition="drive=gearless,hydraulic">40 Nm</td>
    <td>M8</td>
    </tr></informaltable>
    """
  with_tool(() => {
    refused =
      refusal("m.xml:4: td is an alternative to td on line 3, but differs from it in colspan")
    expect run_for_each_drive(body) == refused
    expect read_file("out/T.xml") is none
    expect run_command("--check --catalog o.csv m.xml") == refused
  })
}

test "cells of different sets may swap places" with scenarios {
  body = """
    <informaltable><tr>
    <td role="choice:dry" condition="drive=traction">20 Nm dry</td>
    <td role="choice:oiled" condition="drive=traction">16 Nm oiled</td>
    <td role="choice:oiled" condition="drive=gearless,hydraulic">32 Nm oiled</td>
    <td role="choice:dry" condition="drive=gearless,hydraulic">40 Nm dry</td>
    <td>M8</td></tr></informaltable>
    """
  with_tool(() => {
    expect run_for_each_drive(body) == CommandResult {
      stdout: """
        T: written
        G: written
        H: written

        """,
    }
  })
}
