// Whole runs and checks on generated masters, compared with the model and with each other.
import random
import server/scenarios { CommandResult, read_file, run_command, write_file }
import ../conditions { Condition, Configuration }
import ../main { check_command, header, with_tool }
import ../model/manuals { Dialect, Model, catalog_for, orders_csv }
import ../model/moves { Move, check_seeds, likely_moves, likely_tasks, move_seeds, task_seeds }

// Gives each heading with its remarks, which are sorted as text.
fn sections_of(report: Str) -> List<(Text, List<Text>)> {
  var sections = List<(Text, List<Text>)>()
  for line in report.lines() {
    if line.strip_prefix("  m.xml:") is some(remark) {
      sections[sections.size - 1].1.push(remark)
    } else if not line.is_empty() {
      sections.push((line, []))
    }
  }

  for edit section in sections { section.1.sort() }
  sections
}

fn compare_with(plain: Model) {
  with_tool(() => {
    write_file("m.xml", plain.master())
    write_file("o.csv", orders_csv)
    for order in manuals.orders { write_file("out/{order}.xml", "an earlier manual") }

    outcome = run_command("m.xml o.csv out")
    expect outcome.stderr == ""
    expect sections_of(outcome.stdout) == plain.report()
    for order in manuals.orders { expect read_file("out/{order}.xml") == plain.manual(order) }

    is_any_withheld = manuals.orders.any(order => plain.manual(order) is none)
    expect outcome.exit_code == if is_any_withheld { 1 } else { 0 }
  })
}

// The first three have every type that the model's masters name.
fn draw_elevators(seed: u64) -> List<Configuration> {
  var rng = random.new(seed)
  drives = ["traction", "hydraulic"]
  doors = ["center", "side", "manual"]
  controllers = ["relay", "battery", "can"]
  var elevators = List<Configuration>()
  for at in 0..3 + rng.below(16) {
    (drive, door, controller) = if at < 3 {
      (at % 2, at, at)
    } else {
      (rng.below(2), rng.below(3), rng.below(3))
    }

    elevators.push_unique(Configuration {
      drive: drives[drive],
      door: doors[door],
      controller: controllers[controller],
    })
  }

  elevators
}

// The reasons in a check's report whose conditions, as they're printed, hold for the elevator.
fn reasons_for(elevator: Configuration, report: Str) -> List<Text> {
  section =
    report.split_text("\n\n").first_where(each => each.starts_with("Reasons")) else return []
  var reasons = List<Text>()
  for pair in section.lines()[1..].chunks(2) {
    written = pair[1].trim_prefix("    for ")
    if written == "every elevator" or Condition.parse(written).holds(elevator) {
      reasons.push(pair[0].trim_prefix("  m.xml:"))
    }
  }

  reasons.sorted()
}

test "the manuals and the report match a plain model's" (dialect: Dialect, moves: List<Move>)
    with scenarios {
  // Generated lists are short, so this gives them a step whose number differs between orders.
  start: List<Move> = [
    :open(:step, :hydraulic, true),
    :close,
    :open(:step, :untagged, true),
    :close,
  ]
  compare_with(Model.new(dialect, each([], start) + moves))
}

test "a run matches the model on the likely moves, which put steps in their lists" with scenarios {
  seed = each(0..move_seeds)
  compare_with(Model.new(Dialect.all[seed % 3], likely_moves(u64(seed))))
}

test "a run matches the model on the likely moves of any seed" (dialect: Dialect, seed: u64)
    with scenarios {
  compare_with(Model.new(dialect, likely_moves(seed)))
}

test "a run matches the model on masters with tasks" with scenarios {
  seed = each(0..task_seeds)
  compare_with(Model.new(Dialect.all[seed % 3], likely_tasks(u64(seed))))
}

test "with a catalog, the check and the manuals match the model's" with scenarios {
  seed = each(0..check_seeds)
  plain = Model.new(Dialect.all[seed % 3], likely_moves(u64(seed)))

  // Without A or D, the catalog would lack a type that the master names.
  catalogs: List<List<Text>> = [["A", "B", "C", "D"], ["A", "B", "D"], ["A", "C", "D"], ["A", "D"]]
  built = catalogs[seed % 4]
  with_tool(() => {
    write_file("m.xml", plain.master())
    write_file("c.csv", catalog_for(built))
    expect run_command(check_command) == CommandResult { exit_code: 1, stdout: plain.check(built) }

    write_file("o.csv", orders_csv)
    for order in manuals.orders { write_file("out/{order}.xml", "an earlier manual") }
    expect run_command("--catalog c.csv m.xml o.csv out").stderr == ""
    for order in manuals.orders {
      expect read_file("out/{order}.xml")
        == if built.has(order) { plain.manual(order) } else { none }
    }
  })
}

test "the check says what a run does, if every elevator is ordered" (seed: u64) with scenarios {
  elevators = draw_elevators(seed)
  var orders: Text = header
  for at, each in elevators {
    orders.add("{at},{each.drive},{each.door},{each.controller}\n")
  }

  with_tool(() => {
    write_file("m.xml", Model.new(:docbook_5, likely_moves(seed)).master())
    write_file("c.csv", orders)
    write_file("o.csv", orders)
    ran = run_command("--catalog c.csv m.xml o.csv out")
    checked = run_command(check_command)
    expect checked.exit_code == ran.exit_code and checked.stderr == ""
    expect checked.stdout.lines()[0]
      == "Elevators: {elevators.size}, withheld: {ran.stdout.count(": WITHHELD")}"

    for at, elevator in elevators {
      (verdict, remarks) = sections_of(ran.stdout)[at]
      reasons = if verdict == "{at}: WITHHELD" { remarks } else { [] }
      expect reasons_for(elevator, checked.stdout) == Set.of(reasons).keys()
    }
  })
}
