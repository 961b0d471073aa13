// A slow, plain model of the spec, which shares no code with the program. It builds a master from
// generated moves, and works out each order's manual and the report.
import ./moves { Cell, Link, Move, Standard, Tag, Trimming }
import ./selection { plain_condition }

// Each differs from the one before it in a single option.
pub const orders: List<Text> = ["A", "B", "C", "D"]
pub const orders_csv = """
  order,drive,door,controller
  A,traction,center,relay
  B,traction,side,relay
  C,hydraulic,side,relay
  D,hydraulic,side,battery
  """

const all_types = "drive=traction,hydraulic; door=center,side; controller=relay,battery"
const xlink = ` xmlns:l="http://www.w3.org/1999/xlink"`

pub table Dialect | prefix: Str | id: Str  | namespace: Str {
  docbook_4       | ""          | "id"     | ""
  docbook_5       | ""          | "xml:id" | ` xmlns="http://docbook.org/ns/docbook"`
  prefixed        | "d:"        | "xml:id" | ` xmlns:d="http://docbook.org/ns/docbook"`
}

// `path` lists the elements from the outermost down to this one. Element n starts on line n + 1.
pub data Item {
  name: Text,
  tag: Tag,
  path: List<Int>,
  has_text: Bool = true,
  trimming: Trimming? = none,
  link: Link? = none,
  target: Int? = none,
  choice: Int? = none,
  is_unlinked: Bool = false,
  more_rows: Int = 0,
  standard: Standard? = none,
}

fn Item.is_warning(self) -> Bool { @name is "warning" | "caution" | "danger" }
fn Item.is_list(self) -> Bool { @name is "procedure" | "substeps" }
fn Item.is_row(self) -> Bool { @name is "row" | "tr" }
fn Item.is_heading(self) -> Bool { @name is "title" | "subtitle" | "sectioninfo" }
fn Item.around(self) -> List<Int> { copy @path[..@path.size - 1] }

// While `keeps_emptied`, it goes by the conditions alone.
pub data Model { dialect: Dialect, items: List<Item>, keeps_emptied: Bool = false }

pub fn Model.new(dialect: Dialect, moves: [Move]) -> Model {
  opened = moves.count(move => move is :open(_, _, _))
  var items = List<Item>(), open = List<Int>(), targets = List<Int>()
  for move in moves {
    at = items.size
    match move {
      :open(shape, tag, has_text) => {
        open.push(at)
        targets.push(at)
        items.push(Item { name: shape.name, tag, path: open, has_text })
      }
      :close => _ = open.pop()
      :unlink => if open.last() is some(inner) and items[inner].choice is none {
        items[inner].is_unlinked = true
      }
      :say(tag) => items.push(Item { name: "para", tag, path: open + [at] })
      :trim(trimming, tag) =>
        items.push(Item { name: trimming.element, tag, path: open + [at], trimming })
      :refer(link, tag, target) => if opened > 0 {
        name = match link {
          :xref | :page => "xref"
          :address if dialect == :docbook_4 => "ulink"
          else => "link"
        }

        items.push(Item { name, tag, path: open + [at], link, target: Int(target) % opened })
      }
      :choose(first, second, is_open) => {
        name = if open.last() is some(inner) and items[inner].is_row() {
          "entry"
        } else {
          ["para", "section"][at % 2]
        }

        items.push(Item { name, tag: first, path: open + [at], choice: at })
        items.push(Item {
          name,
          tag: second,
          path: open + [at + 1],
          has_text: not is_open,
          choice: at,
        })

        if is_open { open.push(at + 1) }
      }
      :cell(cell, tag, more_rows) =>
        items.push(Item { name: cell.name, tag, path: open + [at], more_rows })
      :cite(standard, tag) =>
        items.push(Item { name: "citation", tag, path: open + [at], standard })
      :list(standard, tag, is_mixed) => {
        name = if is_mixed { "bibliomixed" } else { "biblioentry" }
        items.push(Item { name, tag, path: open + [at], has_text: false })
        items.push(Item { name: "abbrev", tag: :untagged, path: open + [at, at + 1], standard })
      }
    }
  }

  for edit item in items { item.target = item.target.map(nth => targets[nth]) }
  Model { dialect, items }
}

// No order stands for the master, which has everything.
fn Model.has(self, order: Str?, path: [Int]) -> Bool {
  number = order else return true
  @applies(number, path) and (@keeps_emptied or not path.any(at => @is_emptied(number, at)))
}

fn Model.applies(self, order: Str, path: [Int]) -> Bool {
  path.all(at => @items[at].tag.orders.contains(order))
}

pub fn Model.is_emptied(self, order: Str, at: Int) -> Bool {
  item = @items[at]
  if item.name is not "section" | "chapter" | "sect1" | "itemizedlist" | "variablelist" {
    return false
  }

  content = @children(none, item.path).filter(child => not @items[child].is_heading())
  @applies(order, item.path)
    and not item.has_text
    and not content.is_empty()
    and not content.any(
      child => @applies(order, @items[child].path) and not @is_emptied(order, child)
    )
}

fn Model.children(self, order: Str?, path: [Int]) -> List<Int> {
  var children = List<Int>()
  for at, item in @items {
    if item.around() == path and @has(order, item.path) { children.push(at) }
  }

  children
}

fn Model.steps_in(self, order: Str?, path: [Int]) -> List<Int> {
  @children(order, path).filter(at => @items[at].name == "step")
}

// The step's place in its list, after that of each step above it.
fn Model.places(self, order: Str?, step: Int) -> List<Int> {
  path = @items[step].around()
  own: List<Int> = [@steps_in(order, path).count(at => at <= step)]
  [.., owner, list] = path else return own
  if @items[owner].name != "step" { return own }

  match @items[list].name {
    "substeps" => @places(order, owner) + own
    "stepalternatives" => @places(order, owner)
    else => own
  }
}

fn Model.label(self, order: Str?, step: Int) -> Text {
  var parts = List<Text>()
  for depth, place in @places(order, step) {
    var letters = "", left = place
    while left > 0 {
      letters.insert(0, "abcdefghijklmnopqrstuvwxyz"[(left - 1) % 26..][..1])
      left = (left - 1) / 26
    }

    roman = "i".repeat(place)
      .replace("iiiii", "v")
      .replace("iiii", "iv")
      .replace("vv", "x")
      .replace("viv", "ix")
      .replace("xxxxx", "l")
      .replace("xxxx", "xl")
    parts.push(["{place}", letters, roman, letters.upper_ascii(), roman.upper_ascii()][depth % 5])
  }

  parts.join(".")
}

fn Model.step_named_by(self, item: Item) -> Int? {
  target = try item.target
  if @items[target].name == "step" { target } else { none }
}

fn Model.text(self, order: Str?, at: Int) -> Text {
  item = @items[at]
  if item.trimming is some(trimming) { return trimming.text }
  if item.standard is some(standard) {
    unprinted = if at % 5 < 2 { @element(["indexterm", "remark"][at % 5], "", "Code") } else { "" }
    return standard.name.replace("_", unprinted + " ".repeat(1 + at % 2)) + " ".repeat(at % 3)
  }

  link = item.link else return if item.has_text { "Text {at}" } else { "" }
  label = @step_named_by(item).map(step => @label(order, step))
  printed = if order is none { none } else { label }
  match link {
    :xref | :address => printed.map(number => "Step {number}") else ""
    :page => ""
    :typed_step => "see step {label else "99"}, first"
    :stale_step => "(Step {printed else "99"})"
    :bare_number => label else "7"
    :voltage => "the 24 V check"
    :count => "repeat this step 99 times"
  }
}

fn Model.write(self, order: Str?, path: [Int]) -> Text {
  var xml = ""
  for at in @children(order, path) {
    item = @items[at]
    var name = copy item.name, attributes = " {@dialect.id}=\"e{at}\""
    if item.choice is some(choice) { attributes.add(" role=\"choice:{choice}\"") }
    if item.more_rows > 0 {
      attributes.add(match name {
        "td" | "th" => " rowspan=\"{item.more_rows + 1}\""
        else => " morerows=\"{item.more_rows}\""
      })
    }

    if item.is_unlinked { attributes.add(" role=\"unlinked\"") }
    if item.target is some(target) {
      attributes.add(match item.link {
        some(:address) if name == "ulink" => " url=\"#e{target}\""
        some(:page) => " linkend=\"e{target}\" xrefstyle=\"select: page\""
        some(:address) => " l:href=\"#e{target}\""
        else => " linkend=\"e{target}\""
      })
    }

    if order is none {
      // The line break is inside the tag, so that it isn't part of any manual.
      attributes.add("{item.tag.attribute}\n")
    } else if name == "step" {
      attributes.add(" xreflabel=\"Step {@label(order, at)}\"")
    } else if item.link == :xref and @step_named_by(item) is not none {
      name = "link"
    }

    xml.add(@element(name, attributes, @text(order, at) + @write(order, item.path)))
  }

  xml
}

fn Model.element(self, local: Str, attributes: Str, inside: Str) -> Text {
  name = "{@dialect.prefix}{local}"
  if inside.is_empty() { "<{name}{attributes}/>" } else { "<{name}{attributes}>{inside}</{name}>" }
}

fn Model.book(self, order: Str?) -> Text {
  condition = if order is none { " condition=\"{all_types}\"" } else { "" }
  @element("book", "{@dialect.namespace}{xlink}{condition}", "Title{@write(order, [])}")
}

pub fn Model.master(self) -> Text { @book(none) }

pub fn Model.manual(self, order: Str) -> Text? {
  if not @reasons_to_withhold(order).is_empty() { return none }
  "<?xml version=\"1.0\" encoding=\"UTF-8\"?>\n{@book(order)}\n"
}

fn Model.entries_cited_by(self, item: Item) -> List<Int> {
  if item.name != "citation" { return [] }
  @items
    .filter(other => other.name == "abbrev" and other.standard == item.standard)
    .map(abbrev => abbrev.path[abbrev.path.size - 2])
}

fn Model.target_of(self, item: Item) -> Int? { item.target else @entries_cited_by(item).first() }

// For each step and warning, lists the elements of the warning that concern the step.
fn Model.step_safeguards(self) -> Map<(Int, Int), List<Int>> {
  var links = Map<(Int, Int), List<Int>>()
  for at, item in @items {
    var ends: List<(Int, Int)> = if item.is_warning() { [(at, at)] } else { [] }
    if @target_of(item) is some(target) { ends.extend([(at, target), (target, at)]) }
    for (in_step, in_warning) in ends {
      step = @items[in_step].path.last_where(outer => @items[outer].name == "step") else continue
      warning =
        @items[in_warning].path.last_where(outer => @items[outer].is_warning()) else continue
      links.get_or_insert((step, warning), []).push(in_warning)
    }
  }

  links
}

fn Model.procedure_around(self, at: Int) -> Int? {
  @items[at].path.last_where(outer => @items[outer].name == "procedure")
}

// The procedure that the warning stands in, outside its steps, and those that it stands before.
fn Model.procedures_headed_by(self, warning: Int) -> List<Int> {
  item = @items[warning]
  inside = item.path.last_where(outer => @items[outer].name is "procedure" | "step")
  next =
    @children(none, item.around()).first_where(at => at > warning and not @items[at].is_warning())
  ([inside, next].filter_map(at => at) + @parts_of_task_after(item)).filter(
    at => @items[at].name == "procedure"
  )
}

pub fn Model.parts_of_task_after(self, warning: Item) -> List<Int> {
  path = warning.path
  depth = path.find_last_where(outer => @items[outer].name is "procedure" | "task") else return []
  match (@items[path[depth]].name[..], @items[path[depth + 1]].name[..]) {
    ("task", "tasksummary" | "taskprerequisites") => @children(none, path[..depth + 1])
    else => []
  }
}

// The same, for the procedures as well as the steps.
fn Model.safeguards(self) -> Map<(Int, Int), List<Int>> {
  var links = @step_safeguards()
  for warning, item in @items {
    if not item.is_warning() or item.is_unlinked { continue }

    steps = links.keys().filter(link => link.1 == warning).map(link => link.0)
    for procedure in @procedures_headed_by(warning) {
      if not steps.any(step => @procedure_around(step) == procedure) {
        links[(procedure, warning)] = [warning]
      }
    }

    if links.keys().any(link => link.1 == warning) { continue }

    for at, part in @items {
      if part.path.last_where(outer => @items[outer].is_warning()) == warning
          and @target_of(part) is some(target)
          and @procedure_around(target) is some(procedure) {
        links.get_or_insert((procedure, warning), []).push(at)
      }
    }
  }

  links
}

fn Model.says_something(self, order: Str?, at: Int, in_words: Bool = false) -> Bool {
  item = @items[at]
  if item.trimming is some(trimming) { return trimming.is_picture and not in_words }
  if item.link is not none { return not in_words }
  if item.is_list() {
    return @steps_in(order, item.path).any(step => @says_something(order, step, in_words))
  }

  item.has_text or @children(order, item.path).any(child => {
    not @items[child].is_warning()
      and @items[child].name is not "note" | "title" | "sectioninfo"
      and @says_something(order, child, in_words)
  })
}

pub fn Model.named(self, at: Int) -> Text { "{@items[at].name} \"e{at}\"" }
fn Model.remark(self, at: Int, predicate: Str) -> Text { "{at + 1}: {@named(at)} {predicate}" }

// A manual has to pass both before and after its emptied lists and sections are left out.
pub fn Model.reasons_to_withhold(self, order: Str) -> List<Text> {
  var reasons = Model { ..self, keeps_emptied: true }.stranded(order)
  for reason in @stranded(order) {
    if not reason.contains(" leaves ") { reasons.push_unique(reason) }
  }

  // That's how a choice that loses its alternative in this way is worded.
  for at, item in @items {
    if item.choice is not none and @is_emptied(order, at) {
      reasons.push_unique(@remark(at, "is kept, but all that it says is cut"))
    }
  }

  reasons
}

pub fn Model.stranded(self, order: Str) -> List<Text> {
  var reasons = List<Text>()
  for (work, warning), parts in @safeguards() {
    if @has(order, @items[work].path) and not parts.any(at => @has(order, @items[at].path)) {
      share = if @has(order, @items[warning].path) { "its part of " } else { "" }
      lost = "{share}{@named(warning)} on line {warning + 1}"
      reasons.push(@remark(work, "is kept, but {lost} is cut"))
    }
  }

  for at, item in @items {
    if item.choice == at and @has(order, item.around()) {
      reasons.extend(@undecided(order, "choice:{at}", [at, at + 1]))
    }

    if item.is_row() { reasons.extend(@moved_values(order, at)) }
    if not @has(order, item.path) { continue }

    if @target_of(item) is some(target)
        and not @has(order, @items[target].path)
        and not @entries_cited_by(item).any(entry => @has(order, @items[entry].path)) {
      reasons.push(@remark(at, "points to {@named(target)} on line {target + 1}, which is cut"))
    }

    in_words = item.is_warning() and @says_something(none, at, in_words: true)
    if @says_something(none, at) and not @says_something(order, at, in_words) {
      if item.is_list() {
        reasons.push(@remark(at, "is kept, but has no step left to do"))
      }

      if item.name == "step" or item.is_warning() or item.choice is not none {
        reasons.push(@remark(at, "is kept, but all that it says is cut"))
      }
    }

    steps = @steps_in(none, item.path)
    if item.name == "stepalternatives" and steps.any(step => @items[step].tag != :untagged) {
      reasons.extend(@undecided(order, item.name, steps))
    }
  }

  reasons
}

fn Model.moved_values(self, order: Str, row: Int) -> List<Text> {
  rows = @children(none, @items[row].around()).filter(at => at >= row and @items[at].is_row())
  var reasons = List<Text>()
  for at in @children(none, @items[row].path) {
    cell = @items[at]
    if Cell.from_name(cell.name) is none { continue }

    if @has(order, @items[row].path) and not @has(order, cell.path) and cell.choice is none {
      reasons.push(@remark(row, "is kept, but {@named(at)} on line {at + 1} is cut"))
    }

    spanned = rows.first_items(cell.more_rows + 1)
    if 0 < spanned.count(each => @has(order, @items[each].path)) < spanned.size {
      reasons.push(@remark(at, "spans rows of which only some are kept"))
    }
  }

  reasons
}

fn Model.undecided(self, order: Str, name: Str, alternatives: [Int]) -> List<Text> {
  lines = alternatives.filter(at => @has(order, @items[at].path)).map(at => "{at + 1}")
  start = "{alternatives[0] + 1}: {name} leaves"
  match lines.size {
    0 => ["{start} no alternative"]
    1 => []
    else => ["{start} {lines.size} alternatives, on lines {lines.join(", ")}"]
  }
}

fn Model.spare_warnings(self, order: Str) -> List<Text> {
  links = @safeguards().keys()
  var notes = List<Text>()
  for at, item in @items {
    steps = links.filter(link => link.1 == at).map(link => link.0)
    is_needed = steps.any(step => @has(order, @items[step].path))
    if @has(order, item.path) and not steps.is_empty() and not is_needed {
      notes.push(@remark(at, "is kept, but all its steps are cut"))
    }
  }

  notes
}

pub fn Model.left_out(self, order: Str) -> List<Text> {
  var notes = List<Text>()
  for at, item in @items {
    if item.path.first_where(outer => @is_emptied(order, outer)) == at {
      notes.push(@remark(at, "is left out, since the cut has emptied it"))
    }
  }

  notes
}

// Gives each heading with its remarks, which are sorted as text.
pub fn Model.report(self) -> List<(Text, List<Text>)> {
  var report = orders.map(order => {
    reasons = @reasons_to_withhold(order)
    if reasons.is_empty() {
      ("{order}: written", (@spare_warnings(order) + @left_out(order)).sorted())
    } else {
      ("{order}: WITHHELD", reasons.sorted())
    }
  })

  if not @unused_by(orders).is_empty() {
    report.push(("Passages that no order uses:", @unused_by(orders).sorted()))
  }

  if not @fixed_numbers().is_empty() {
    report.push(("Step numbers that can't be updated:", @fixed_numbers().sorted()))
  }

  report
}

fn Model.unused_by(self, users: [Text]) -> List<Text> {
  var unused = List<Text>()
  for at, item in @items {
    if item.tag != :untagged and not users.any(order => @applies(order, item.path)) {
      unused.push(@remark(at, "for {item.tag.attribute.split('"').get(1) else ""}"))
    }
  }

  unused
}

fn Model.fixed_numbers(self) -> List<Text> {
  var fixed = List<Text>()
  for at, item in @items {
    is_to_step = @step_named_by(item) is not none
    number = match item.link {
      some(:voltage) if is_to_step => 24
      some(:typed_step | :stale_step) if not is_to_step => 99
      some(:count) => 99
      else => continue
    }

    fixed.push("{at + 2}: the number {number} is printed as it's typed")
  }

  fixed
}

// A catalog has the elevators of some of the orders, and then E, which has the other types that
// tags name. The book doesn't apply to E.
fn catalog_of(built: [Text]) -> List<(Text, List<Text>)> {
  "{orders_csv}\nE,winch,manual,can".lines()
    .map(line => line.split(',').map(cell => Text(cell)))
    .filter(cells => built.has(cells[0]) or cells[0] == "E")
    .map(cells => (cells[0], copy cells[1..]))
}

pub fn catalog_for(built: [Text]) -> Text {
  "drive,door,controller\n" + catalog_of(built).map(row => row.1.join(",")).join("\n")
}

// `remarks` has a list for each of the catalog's elevators.
fn findings(catalog: [List<Text>], remarks: [List<Text>]) -> List<Text> {
  Set.of(remarks.flat_map(own => own))
    .keys()
    .sorted_by(
      remark => (remark.cut(':').0.to_int() else panic("it starts with a line"), remark[..])
    )
    .map(remark => {
      having = List.filled_by(catalog.size, at => at).filter(at => remarks[at].has(remark))
      "{remark}\n    for {plain_condition(catalog, having.map(at => catalog[at]))}"
    })
}

// What the check prints.
pub fn Model.check(self, built: [Text]) -> Text {
  catalog = catalog_of(built).map(row => row.1)
  var reasons = built.map(order => @reasons_to_withhold(order))
  var spare = built.map(order => if @manual(order) is none { [] } else { @spare_warnings(order) })
  reasons.push(["1: book doesn't apply to this elevator"])
  spare.push([])

  var text = "Elevators: {catalog.size}, withheld: {reasons.count(own => not own.is_empty())}\n"
  for (heading, remarks) in [
    ("Reasons to withhold", findings(catalog, reasons)),
    ("Spare warnings", findings(catalog, spare)),
    ("Passages that no elevator uses", @unused_by(built)),
    ("Step numbers that can't be updated", @fixed_numbers()),
  ] {
    if not remarks.is_empty() { text.add("\n{heading}:\n") }
    for remark in remarks { text.add("  m.xml:{remark}\n") }
  }

  text
}
