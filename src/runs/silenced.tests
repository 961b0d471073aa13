// Whole runs in which a step, a warning or an alternative is left with nothing to say.
import server/scenarios { CommandResult }
import ../main { run_for_each_drive, with_tool }

test "a warning can't be left with only metadata or an emptied picture" with scenarios {
  body = """
    <procedure><step><para>Open the valve.</para>
    <warning id="w"><mediaobject><objectinfo><releaseinfo>ISO 7010</releaseinfo></objectinfo><imageobject><imagedata fileref="crush.png"/></imageobject></mediaobject>
    <para condition="drive=traction,gearless">The car can move.</para></warning>
    <caution id="c"><mediaobject><imageobject><imagedata><svg xmlns="http://www.w3.org/2000/svg" condition="drive=traction,hydraulic"><text>Lock out</text></svg></imagedata></imageobject></mediaobject></caution>
    </step></procedure>
    """
  with_tool(() => {
    expect run_for_each_drive(body) == CommandResult {
      exit_code: 1,
      stdout: """
        T: written
        G: WITHHELD
          m.xml:5: caution "c" is kept, but all that it says is cut
        H: WITHHELD
          m.xml:3: warning "w" is kept, but all that it says is cut

        """,
    }
  })
}

test "a step or a chosen alternative can't be left with only metadata or an emptied picture"
    with scenarios {
  body = """
    <procedure><step><para>Open the cabinet.</para></step>
    <step id="s"><mediaobject><imageobject><imagedata><svg xmlns="http://www.w3.org/2000/svg" condition="drive=traction,hydraulic"><text>Lock out</text></svg></imagedata></imageobject></mediaobject></step></procedure>
    <sidebar role="choice:oil" condition="drive=traction"><para>Use gear oil.</para></sidebar>
    <sidebar role="choice:oil" condition="drive=gearless,hydraulic"><sidebarinfo><date>2027</date></sidebarinfo><para condition="drive=gearless">Use no oil.</para></sidebar>
    """
  with_tool(() => {
    expect run_for_each_drive(body) == CommandResult {
      exit_code: 1,
      stdout: """
        T: written
        G: WITHHELD
          m.xml:3: step "s" is kept, but all that it says is cut
        H: WITHHELD
          m.xml:5: sidebar is kept, but all that it says is cut

        """,
    }
  })
}

test "a sentence can't end where its chosen alternative should be" with scenarios {
  body = """
    <para>Unlock the door, and
    <phrase role="choice:then" condition="drive=traction,hydraulic"><phrase condition="drive=traction">block the counterweight.</phrase></phrase>
    <phrase role="choice:then" condition="drive=gearless">check the encoder.</phrase></para>
    <para>Close the door<phrase role="choice:also" condition="drive=traction"> and the gear cover</phrase><phrase role="choice:also" condition="drive=gearless,hydraulic"/>.</para>
    """
  with_tool(() => {
    expect run_for_each_drive(body) == CommandResult {
      exit_code: 1,
      stdout: """
        T: written
        G: written
        H: WITHHELD
          m.xml:3: phrase is kept, but all that it says is cut

        """,
    }
  })
}

test "a msginfo or a subtitle speaks but isn't content, and a remark is content but doesn't speak"
    with scenarios {
  body = """
    <section id="a"><title>Faults</title><msginfo><msglevel>Fault 7</msglevel></msginfo><para condition="drive=traction,hydraulic">Reset it.</para></section>
    <section id="b"><title>Oil</title><remark>Check the grade.</remark><para condition="drive=traction">Oil it.</para></section>
    <procedure><step id="c"><msginfo><msglevel>Fault 7</msglevel></msginfo><para condition="drive=traction">Reset it.</para></step>
    <step id="d"><subtitle>Monthly</subtitle><para condition="drive=traction">Oil it.</para></step>
    <step id="e"><remark>Check the grade.</remark><para condition="drive=traction,gearless">Grease it.</para></step></procedure>
    """
  with_tool(() => {
    expect run_for_each_drive(body) == CommandResult {
      exit_code: 1,
      stdout: """
        T: written
        G: written
          m.xml:2: section "a" is left out, since the cut has emptied it
        H: WITHHELD
          m.xml:6: step "e" is kept, but all that it says is cut

        """,
    }
  })
}
