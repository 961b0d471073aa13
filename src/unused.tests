import ./samples { hydraulic, lines_of, master_of, traction }

fn unused_by(configurations: [Configuration]) -> List<Text> {
  master = master_of("""
    <section id='oil' condition='drive=hydraulic'>
      <para>Always</para>
      <para condition='door=center'/>
    </section>
    """)
  lines_of(find_unused(master, configurations).map(at => describe_unused(master, at)))
}

test "a passage is used only if one order meets all its enclosing conditions" {
  expect unused_by([traction, hydraulic]) == ["3: para for door=center"]
  expect unused_by([Configuration { ..hydraulic, door: "center" }, traction]).is_empty()
}

test "with no orders, every tagged passage is unused" {
  expect unused_by([]) == [`1: section "oil" for drive=hydraulic`, "3: para for door=center"]
}

test "an emptied section and its heading still count as used" {
  master = master_of("""
    <section condition='drive=traction'><title condition='door=center'>Ropes</title>
    <para condition='door=side'/></section>
    """)
  expect lines_of(find_unused(master, [traction]).map(at => describe_unused(master, at)))
    == ["2: para for door=side"]
}
