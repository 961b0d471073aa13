// The elevators that the maker builds, which are listed in a CSV file.
import csv
import ./book { Book, Passage, Remark, names_type }
import ./conditions { Configuration, Option, parse_types }
import ./sheet { BadSheet, next_row, open_sheet, required_cell }

const max_elevators = 10_000

pub type Catalog { pub readonly elevators: Set<Configuration> }

pub fn Catalog.parse(text: Str) -> Catalog {
  claim if succeeds { 1 <= result.elevators.size <= 10_000 }

  var rows = open_sheet(text, ["drive", "door", "controller"])
  var elevators = Set<Configuration>()
  while next_row(edit rows) { add_row(edit elevators, rows) }
  if elevators.is_empty() {
    fail BadSheet { line: 1, message: "the catalog has no elevators" }
  }

  Catalog { elevators }
}

// The limit is tested as it goes, since a short row can stand for billions of elevators.
fn add_row(edit elevators: Set<Configuration>, rows: csv.Reader) {
  drives = types_in_cell(rows, :drive)
  doors = types_in_cell(rows, :door)
  controllers = types_in_cell(rows, :controller)
  for drive in drives {
    for door in doors {
      for controller in controllers {
        elevators.put(Configuration { drive, door, controller })
        if elevators.size > max_elevators {
          message = "the catalog has over {max_elevators.with_commas()} elevators"
          fail BadSheet { line: rows.line, message }
        }
      }
    }
  }
}

fn types_in_cell(rows: csv.Reader, option: Option) -> Set<Text> {
  cell = required_cell(rows, option.name)
  types = parse_types(cell) catch e { fail BadSheet { line: rows.line, message: e.reason } }
  if types.first_where(name => not can_be_pasted(name)) is some(name) {
    fail BadSheet { line: rows.line, message: "\"{name}\" isn't the name of a type" }
  }

  Set.of(types)
}

// The check prints these names in conditions, so both a report and XML have to be able to hold
// them.
fn can_be_pasted(name: Str) -> Bool {
  not name.chars.any(c => c.is_unsafe_to_print() or c is '\u{fffe}' | '\u{ffff}')
}

spec fn Catalog.has_type(self, option: Option, name: Str) -> Bool {
  any elevator in @elevators { elevator.type_of(option) == name }
}

// Whether it has every type that any condition names, even in a passage that nobody uses.
pub spec fn Catalog.covers(self, passages: [Passage]) -> Bool {
  opaque

  every option: Option, name: Text {
    if names_type(passages, option, name) { @has_type(option, name) }
  }
}

pub fn Catalog.missing_types(self, book: Book) -> List<Remark> {
  claim result.is_empty() == @covers(book.passages)

  missing = Option.all.flat_map(option => lacking(book, option, @types_of(option)))
  Set.of(missing).keys().sorted_by(remark => remark.line)
}

fn Catalog.types_of(self, option: Option) -> Set<Text> {
  claim every name: Text { result.has(name) == @has_type(option, name) }

  var types = Set<Text>()
  for elevator in @elevators { types.add(elevator.type_of(option)) }
  types
}

fn lacking(book: Book, option: Option, known: Set<Text>) -> List<Remark> {
  claim result.is_empty() == every name: Text {
    if names_type(book.passages, option, name) { known.has(name) }
  }

  var missing = List<Remark>()
  for done, passage in book.passages {
    invariant missing.is_empty() == every earlier in book.passages[..done] {
      every name: Text {
        if earlier.condition is some(condition) and condition.names(option, name) {
          known.has(name)
        }
      }
    }

    condition = passage.condition else continue
    missing.extend(condition.types_of(option).filter(name => not known.has(name)).map(name => {
      Remark { line: passage.line, message: "the catalog has no {option.name} type \"{name}\"" }
    }))
  }

  missing
}
