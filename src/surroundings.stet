// Finds what a passage stands in or before, which is one of the ways that a warning is linked.
import ./book { Book, Kind, Passage, is_element }
import ./standing { is_filler }

// The passage itself if it's of this kind, or else the closest such element around it.
pub spec fn innermost(passages: [Passage], kind: Kind, at: Int) -> Int? {
  claim if result is some(found) { passages.get(found)?.kind == kind }
  decreases max(at, 0)

  passage = try passages.get(at)
  if passage.kind == kind { return at }
  parent = try passage.parent
  if parent < at { innermost(passages, kind, parent) } else { none }
}

spec fn is_warning_or_blank(passage: Passage) -> Bool {
  match passage.content {
    :element(_) => passage.kind == :warning
    :text(text) => text.is_blank()
    :instruction(_) => true
  }
}

// The procedure that's the parent's next child from `at` on, if only warnings come first.
spec fn procedure_ahead(passages: [Passage], parent: Size?, at: Int) -> Int? {
  decreases max(passages.size - at, 0)

  passage = try passages.get(at)
  if passage.parent != parent or is_warning_or_blank(passage) {
    return procedure_ahead(passages, parent, at + 1)
  }

  if passage.kind == :procedure { at } else { none }
}

// The task whose summary or prerequisites hold the passage, outside any procedure or task in there.
spec fn task_introduced_by(passages: [Passage], at: Int) -> Int? {
  decreases max(at, 0)

  passage = try passages.get(at)
  parent = try passage.parent
  if passage.kind == :procedure or is_element(passage.content, "task") or parent >= at {
    return none
  }

  is_introduction =
    is_element(passage.content, "tasksummary") or is_element(passage.content, "taskprerequisites")
  if is_introduction and is_element(passages[parent].content, "task") { return parent }
  task_introduced_by(passages, parent)
}

spec fn is_procedure_of(passages: [Passage], task: Int?, at: Int) -> Bool {
  passages.get(at) is some(passage)
    and passage.kind == :procedure
    and passage.parent is some(parent)
    and task == parent
}

// Whether the passage is in the procedure, straight before it, or in its task's introduction.
pub spec fn accompanies(passages: [Passage], at: Int, procedure: Int) -> Bool {
  innermost(passages, :procedure, at) == procedure
    or procedure_ahead(passages, passages.get(at)?.parent, at) == procedure
    or is_procedure_of(passages, task_introduced_by(passages, at), procedure)
}

// Each list has an entry for each of the book's passages.
pub type Surroundings {
  pub readonly book: read Book,
  pub readonly around: List<Size?>,  // the closest procedure around it
  ahead: List<Size?>,                // the procedure that it stands straight before
  tasks: List<Size?>,                // the task that it introduces
  by_parent: Map<Size, List<Size>>,  // the procedures among each element's children
}
  claim @around.size == @book.passages.size
  claim @ahead.size == @around.size and @tasks.size == @around.size
  claim every at, found in @around { found == innermost(@book.passages, :procedure, at) }
  claim every at, found in @ahead {
    found == procedure_ahead(@book.passages, @book.passages[at].parent, at)
  }
  claim every at, found in @tasks { found == task_introduced_by(@book.passages, at) }
  claim every parent: Size, at: Size {
    (@by_parent.get(parent) is some(group) and group.has(at))
      == is_procedure_of(@book.passages, parent, at)
  }

pub fn Surroundings.new(book: Book) -> Surroundings {
  claim identical(result.book, book)

  Surroundings {
    book,
    around: innermost_of_each(book, :procedure),
    ahead: procedures_ahead(book),
    tasks: tasks_introduced(book),
    by_parent: procedures_by_parent(book),
  }
}

pub fn Surroundings.procedures_accompanied_by(self, at: Size) -> List<Size> {
  claim every procedure: Size {
    result.has(procedure) == accompanies(@book.passages, at, procedure)
  }

  var procedures = List<Size>()
  if @around[at] is some(procedure) { procedures.push(procedure) }
  if @ahead[at] is some(procedure) { procedures.push(procedure) }
  if @tasks[at] is some(task) and @by_parent.get(task) is some(own) { procedures.extend(own) }
  procedures
}

pub fn innermost_of_each(book: Book, kind: Kind) -> List<Size?> {
  claim result.size == book.passages.size
  claim every at, found in result { found == innermost(book.passages, kind, at) }

  var all = List<Size?>()
  for at, passage in book.passages {
    outer = if passage.parent is some(parent) { all[parent] } else { none }
    all.push(if passage.kind == kind { at } else { outer })
  }

  all
}

// For each passage, the procedure that it stands before with only warnings between.
fn procedures_ahead(book: Book) -> List<Size?> {
  claim result.size == book.passages.size
  claim every at, found in result {
    found == procedure_ahead(book.passages, book.passages[at].parent, at)
  }

  var all: List<Size?> = List.filled(book.passages.size, none)
  var by_parent = Map<Size?, Size>()
  for at, passage in reverse book.passages {
    invariant every parent: Size? {
      by_parent.get(parent) == procedure_ahead(book.passages, parent, at)
    }

    if passage.kind == :procedure {
      by_parent[passage.parent] = at
    } else if passage.kind != :warning and not is_filler(passage.content) {
      _ = by_parent.swap_remove(passage.parent)
    }

    all[at] = by_parent.get(passage.parent)
  }

  all
}

// For each passage, the task whose summary or prerequisites it's part of.
fn tasks_introduced(book: Book) -> List<Size?> {
  claim result.size == book.passages.size
  claim every at, found in result { found == task_introduced_by(book.passages, at) }

  var all = List<Size?>()
  for at, passage in book.passages {
    var task: Size? = none
    if passage.parent is some(parent)
        and passage.kind != :procedure
        and not book.is_named(at, "task") {
      is_introduction = book.is_named(at, "tasksummary") or book.is_named(at, "taskprerequisites")
      task = if is_introduction and book.is_named(parent, "task") { parent } else { all[parent] }
    }

    all.push(task)
  }

  all
}

// A task can have several, if they're for different elevators.
fn procedures_by_parent(book: Book) -> Map<Size, List<Size>> {
  claim every parent: Size, at: Size {
    (result.get(parent) is some(group) and group.has(at))
      == is_procedure_of(book.passages, parent, at)
  }

  var groups = Map<Size, List<Size>>()
  for at, passage in book.passages {
    invariant every parent: Size, done: Size {
      (groups.get(parent) is some(group) and group.has(done))
        == (done < at and is_procedure_of(book.passages, parent, done))
    }

    if passage.kind == :procedure and passage.parent is some(parent) {
      groups.get_or_insert(parent, []).push(at)
    }
  }

  groups
}
