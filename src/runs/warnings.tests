// Whole runs in which a step or a procedure could lose a warning.
import server/scenarios { CommandResult }
import ../main { run_for_each_drive, with_tool }

test "a procedure can't lose a warning that's in it or straight before it" with scenarios {
  body = """
    <section><title>Machine</title>
    <danger id="d" condition="drive=traction,hydraulic"><para>The car can move.</para></danger>
    <caution role="unlinked" condition="drive=hydraulic"><para>The oil is hot.</para></caution>
    <procedure id="p">
    <warning id="w" condition="drive=traction,gearless"><para>Live parts.</para></warning>
    <warning id="x" condition="drive=traction"><para>Keep clear of the gear in <xref linkend="g"/>.</para></warning>
    <step><para>Open the cabinet.</para></step>
    <step id="g" condition="drive=traction"><para>Oil the gear.</para></step>
    </procedure>
    </section>
    """
  with_tool(() => {
    expect run_for_each_drive(body) == CommandResult {
      exit_code: 1,
      stdout: """
        T: written
        G: WITHHELD
          m.xml:5: procedure "p" is kept, but danger "d" on line 3 is cut
        H: WITHHELD
          m.xml:5: procedure "p" is kept, but warning "w" on line 6 is cut

        """,
    }
  })
}

test "a procedure can't lose a warning that refers to it and has no other link" with scenarios {
  body = """
    <warning id="w" condition="drive=traction,gearless"><para>Wear gloves for <xref linkend="p"/>.</para></warning>
    <para>Lock out before any work.</para>
    <procedure id="lock"><step><para>Lock the main switch.</para></step></procedure>
    <procedure id="p"><step><para>Clean the pit.</para></step></procedure>
    <caution id="c"><para>First do <xref linkend="lock"/>.</para></caution>
    <procedure id="gear" condition="drive=traction"><step><para>Oil the gear.</para></step></procedure>
    <procedure id="brake" condition="drive=traction"><warning><para>First do <xref linkend="lock"/>.</para></warning><step><para>Set the brake.</para></step></procedure>
    <procedure><step id="s">
    <warning id="u" role="unlinked" condition="drive=traction,gearless"><para>The ropes move.</para></warning>
    <para>Ride the car top.</para></step></procedure>
    """
  with_tool(() => {
    expect run_for_each_drive(body) == CommandResult {
      exit_code: 1,
      stdout: """
        T: written
        G: written
          m.xml:6: caution "c" is kept, but all its steps are cut
        H: WITHHELD
          m.xml:5: procedure "p" is kept, but warning "w" on line 2 is cut
          m.xml:9: step "s" is kept, but warning "u" on line 10 is cut

        """,
    }
  })
}

test "a task's procedure can't lose a warning in its summary or its prerequisites" with scenarios {
  body = """
    <task><title>Rescue</title>
    <tasksummary><para>Free the passengers.</para><caution id="c" condition="drive=traction,hydraulic"><para>The oil is hot.</para></caution></tasksummary>
    <taskprerequisites><itemizedlist><listitem><para>Bring the key.</para>
    <warning id="w" condition="drive=traction,gearless"><para>The car can run upward.</para></warning>
    </listitem></itemizedlist></taskprerequisites>
    <procedure id="p"><step><para>Move the car.</para></step></procedure>
    </task>
    """
  with_tool(() => {
    expect run_for_each_drive(body) == CommandResult {
      exit_code: 1,
      stdout: """
        T: written
        G: WITHHELD
          m.xml:7: procedure "p" is kept, but caution "c" on line 3 is cut
        H: WITHHELD
          m.xml:7: procedure "p" is kept, but warning "w" on line 5 is cut

        """,
    }
  })
}

test "a task may lose a warning that's unlinked, about one step or in another of its parts"
    with scenarios {
  body = """
    <task><title>Rescue</title><taskprerequisites>
    <procedure><step><para>Lock out.</para></step><step condition="drive=traction"><para>Chock the sheave.</para><warning><para>It can turn.</para></warning></step></procedure>
    <warning role="unlinked" condition="drive=traction"><para>The gearbox is hot.</para></warning>
    <warning condition="drive=traction,gearless"><para>The car can run upward in <xref linkend="brake"/>.</para></warning>
    </taskprerequisites>
    <procedure><step><para>Call out.</para></step><step id="brake" condition="drive=traction,gearless"><para>Lift the brake.</para></step></procedure>
    <taskrelated><para>Log the rescue.</para><caution condition="drive=traction"><para>Old gear oil is harmful.</para></caution></taskrelated></task>
    """
  with_tool(() => {
    expect run_for_each_drive(body) == CommandResult {
      stdout: """
        T: written
        G: written
        H: written

        """,
    }
  })
}

test "each of a task's procedures needs its warning, but one after an index term doesn't"
    with scenarios {
  body = """
    <task><title>Rescue</title><taskprerequisites>
    <warning id="w" condition="drive=traction,gearless"><para>The car can move.</para></warning></taskprerequisites>
    <procedure id="brake" condition="drive=traction,gearless"><step><para>Ease the brake.</para></step></procedure>
    <procedure id="valve" condition="drive=hydraulic"><step><para>Open the valve.</para></step></procedure></task>
    <caution condition="drive=traction"><para>The gearbox is hot.</para></caution><indexterm><primary>pit</primary></indexterm>
    <procedure><step><para>Clean the pit.</para></step></procedure>
    """
  with_tool(() => {
    expect run_for_each_drive(body) == CommandResult {
      exit_code: 1,
      stdout: """
        T: written
        G: written
        H: WITHHELD
          m.xml:5: procedure "valve" is kept, but warning "w" on line 3 is cut

        """,
    }
  })
}

test "a step can't lose its part of a warning, or all its substeps" with scenarios {
  body = """
    <warning id="w"><para>Wear gloves.</para><para condition="drive=traction,hydraulic">Oil is hot in <xref linkend="drain"/>.</para></warning>
    <procedure><step id="drain"><para>Drain the oil.</para></step>
    <step><para>Inspect the ropes.</para>
    <substeps><step condition="drive=traction,gearless"><para>Count the broken wires.</para></step></substeps>
    </step></procedure>
    """
  with_tool(() => {
    expect run_for_each_drive(body) == CommandResult {
      exit_code: 1,
      stdout: """
        T: written
        G: WITHHELD
          m.xml:3: step "drain" is kept, but its part of warning "w" on line 2 is cut
        H: WITHHELD
          m.xml:5: substeps is kept, but has no step left to do

        """,
    }
  })
}
