// A slow, plain model of the spec, which shares no code with the program. It builds a master from
// generated moves, and works out each order's manual as it goes.

pub table Tag | attribute: Str                           | orders: Str {
  untagged    | ""                                       | "ABC"
  everyone    | ` condition="drive=traction; door=side"` | "ABC"
  traction    | ` condition="drive=traction"`            | "AB"
  hydraulic   | ` condition="drive=hydraulic"`           | "C"
  side        | ` condition="door=side,manual"`          | "BC"
  both        | ` condition="drive=traction and door=side"` | "B"
  nobody      | ` condition="controller=can"`            | ""
}

pub const orders_csv = """
  order,drive,door,controller
  A,traction,center,relay
  B,traction,side,relay
  C,hydraulic,side,relay
  """

const all_types = "drive=traction,hydraulic; door=center,side; controller=relay"

pub type Shape = section | step | warning
pub type Move = open(Shape, Tag) | close | refer(Tag, target: u8) | choose(Tag, Tag)

// `path` lists the elements from the outermost down to this one. `target` is for an xref.
type Item { name: Text, tag: Tag, path: List<Int>, target: Int? = none, choice: Int? = none }

pub type Model { items: List<Item> }

pub fn Model.new(moves: [Move]) -> Model {
  opened = moves.count(move => move is :open(_, _))
  var items = List<Item>(), open = List<Int>(), targets = List<Int>()
  for move in moves {
    at = items.size
    match move {
      :open(shape, tag) => {
        open.push(at)
        targets.push(at)
        items.push(Item { name: shape.name, tag, path: open })
      }
      :close => _ = open.pop()
      :refer(tag, target) => if opened > 0 {
        items.push(Item { name: "xref", tag, path: open + [at], target: Int(target) % opened })
      }
      :choose(first, second) => {
        items.push(Item { name: "para", tag: first, path: open + [at], choice: at })
        items.push(Item { name: "para", tag: second, path: open + [at + 1], choice: at })
      }
    }
  }

  for edit item in items { item.target = item.target.map(nth => targets[nth]) }
  Model { items }
}

fn Model.has(self, order: Str, path: [Int]) -> Bool {
  path.all(at => @items[at].tag.orders.contains(order))
}

fn Model.children(self, path: [Int]) -> List<Int> {
  var children = List<Int>()
  for at, item in @items {
    if item.path[..item.path.size - 1] == path { children.push(at) }
  }

  children
}

// With no order, this writes the master, where element n starts on line n + 1.
fn Model.write(self, order: Str?, path: [Int]) -> Text {
  var xml = ""
  for at in @children(path) {
    item = @items[at]
    if order is some(number) and not @has(number, item.path) { continue }

    var name = copy item.name, attributes = " id=\"e{at}\"", text = "Text {at}"
    if item.choice is some(choice) { attributes.add(" role=\"choice:{choice}\"") }
    if item.target is some(target) {
      attributes.add(" linkend=\"e{target}\"")
      text = ""
    }

    if order is some(number) {
      if name == "step" { attributes.add(" xreflabel=\"{@label(number, at)}\"") }
      if item.target is some(target) and @items[target].name == "step" {
        name = "link"
        text = @label(number, target)
      }
    } else {
      // The line break is inside the tag, so that it isn't part of any manual.
      attributes.add("{item.tag.attribute}\n")
    }

    inside = text + @write(order, item.path)
    xml.add(
      if inside.is_empty() {
        "<{name}{attributes}/>"
      } else {
        "<{name}{attributes}>{inside}</{name}>"
      }
    )
  }

  xml
}

fn Model.label(self, order: Str, step: Int) -> Text {
  path = @items[step].path
  number = @children(path[..path.size - 1]).count(at => {
    at <= step and @items[at].name == "step" and @has(order, @items[at].path)
  })

  "Step {number}"
}

// Whether a manual keeps the step around one element, but not the warning around another.
fn Model.loses_warning(self, order: Str, in_step: Item, in_warning: Item) -> Bool {
  step = in_step.path.last_where(at => @items[at].name == "step") else return false
  warning = in_warning.path.last_where(at => @items[at].name == "warning") else return false
  @has(order, @items[step].path) and not @has(order, @items[warning].path)
}

fn Model.is_withheld(self, order: Str) -> Bool {
  for item in @items {
    if item.name == "warning" and @loses_warning(order, item, item) { return true }

    if item.target is some(at) {
      target = @items[at]
      if @has(order, item.path) and not @has(order, target.path) { return true }
      if @loses_warning(order, item, target) or @loses_warning(order, target, item) { return true }
    }

    if item.choice is not none and @has(order, item.path[..item.path.size - 1]) {
      left = @items.count(other => other.choice == item.choice and @has(order, other.path))
      if left != 1 { return true }
    }
  }

  false
}

pub fn Model.master(self) -> Text {
  "<book condition=\"{all_types}\">Title{@write(none, [])}</book>"
}

pub fn Model.manual(self, order: Str) -> Text? {
  if @is_withheld(order) { return none }
  "<?xml version=\"1.0\" encoding=\"UTF-8\"?>\n<book>Title{@write(order, [])}</book>\n"
}

// Gives the line, name and id of each.
pub fn Model.unused(self) -> List<Text> {
  var unused = List<Text>()
  for at, item in @items {
    if item.tag != :untagged and not ["A", "B", "C"].any(order => @has(order, item.path)) {
      unused.push("  m.xml:{at + 1}: {item.name} \"e{at}\"")
    }
  }

  unused
}
