// Shows what the generated masters reach. Without this, a change to the moves could leave the
// comparisons with nothing to compare.
import ./manuals { Model, orders }
import ./moves { Shape, check_seeds, likely_moves, likely_tasks, move_seeds, task_seeds }

test "the likely moves give manuals of each kind, and each reason as the only one" {
  var manuals = "", only_reasons = "", has_controller_mattered = false
  for seed in 0..move_seeds {
    model = Model.new(:docbook_4, likely_moves(u64(seed)))
    for order in orders {
      manuals.add(model.manual(order) else "")
      if model.reasons_to_withhold(order) is [only] { only_reasons.add("{only}\n") }
    }

    if model.manual("C") is some(relay)
        and model.manual("D") is some(battery)
        and relay != battery {
      has_controller_mattered = true
    }
  }

  expect has_controller_mattered
  tasks = List
    .filled_by(task_seeds, seed => Model.new(:docbook_4, likely_tasks(u64(seed))))
    .filter_map(model => model.manual("A"))
    .join("")
  for shape in Shape.all {
    expect (if shape.name.starts_with("task") { tasks } else { manuals }).contains("<{shape.name} ")
  }

  for text in [
    "Step 1.b\"", "Step 1.a.ii\"", "Step 2</link>", "see step 1.a,", ">1.a</link>", "morerows",
    "rowspan", "<citation", "xrefstyle", "(Step 1)", "99 times",
  ] {
    expect manuals.contains(text)
  }

  for text in [
    "but warning",
    "but caution",
    "but danger",
    "but its part of",
    "points to",
    "points to biblioentry",
    "points to bibliomixed",
    "no step left",
    "all that it says",
    "no alternative",
    "2 alternatives",
    "stepalternatives leaves",
    "but entry",
    "but td",
    "spans rows",
  ] {
    expect only_reasons.contains(text)
  }

  expect only_reasons.lines().any(line => line.contains(": procedure") and line.ends_with("is cut"))
  expect only_reasons.lines().any(line => line.contains(": para") and line.contains("all that"))
}

test "the likely moves leave out each kind of list and section, and withhold manuals for that alone" {
  var notes = "", new_reasons = "", has_nested = false
  for seed in 0..move_seeds {
    model = Model.new(:docbook_4, likely_moves(u64(seed)))
    for order in orders {
      reasons = model.reasons_to_withhold(order)
      if reasons.is_empty() {
        left_out = model.left_out(order)
        notes.add(left_out.join("\n"))
        emptied = model.items.count(item => model.is_emptied(order, item.path[item.path.size - 1]))
        if emptied > left_out.size { has_nested = true }
      } else if (Model { ..model, keeps_emptied: true }).stranded(order).is_empty() {
        new_reasons.add(reasons.join("\n"))
      }
    }
  }

  expect has_nested
  for name in ["section", "chapter", "sect1", "itemizedlist", "variablelist"] {
    expect notes.contains(": {name} ")
  }

  for text in ["points to section", "points to title", "but warning", "all that it says"] {
    expect new_reasons.contains(text)
  }
}

test "the likely moves give each of the check's sections, and conditions with several parts" {
  checks = List.filled_by(
    check_seeds,
    seed => Model.new(:docbook_4, likely_moves(u64(seed))).check(orders),
  )
  for text in [
    "Spare warnings", "no elevator uses", "Step numbers", " and controller=", "; drive=",
  ] {
    expect checks.any(check => check.contains(text))
  }
}

test "the likely tasks withhold a manual just for a warning in a summary, or in prerequisites" {
  var parts = Set<Text>()
  for seed in 0..task_seeds {
    model = Model.new(:docbook_4, likely_tasks(u64(seed)))
    for order in orders {
      [only] = model.reasons_to_withhold(order) else continue
      for at, item in model.items {
        if only.contains(": procedure")
            and only.ends_with("{model.named(at)} on line {at + 1} is cut")
            and not model.parts_of_task_after(item).is_empty() {
          parts.add(model.items[item.path[item.path.size - 2]].name)
        }
      }
    }
  }

  expect parts.has("tasksummary") and parts.has("taskprerequisites")
}
