// The moves that the model builds a master from, and generators of likely ones.
import random

pub table Tag | attribute: Str                           | orders: Str {
  untagged    | ""                                       | "ABCD"
  everyone    | ` condition="drive=traction; door=side"` | "ABCD"
  traction    | ` condition="drive=traction"`            | "AB"
  hydraulic   | ` condition="drive=hydraulic"`           | "CD"
  side        | ` condition="door=side,manual"`          | "BCD"
  both        | ` condition="drive=traction and door=side"` | "B"
  relay       | ` condition="controller=relay"`          | "ABC"
  battery     | ` condition="controller=battery"`        | "D"
  nobody      | ` condition="controller=can"`            | ""
}

pub type Shape =
  | section
  | chapter
  | sect1
  | itemizedlist
  | variablelist
  | title
  | subtitle
  | sectioninfo
  | step
  | warning
  | caution
  | danger
  | note
  | task
  | tasksummary
  | taskprerequisites
  | taskrelated
  | procedure
  | substeps
  | stepalternatives
  | row
  | tr

pub type Cell = entry | entrytbl | td | th
pub type Standard = en_81 | iso_4190
pub type MoreRows = Int where 0 <= it <= 3

// How a reference is written.
pub type Link = xref | page | address | typed_step | stale_step | bare_number | voltage | count

// What stands beside a passage's words, and isn't words itself.
pub table Trimming | element: Str | text: Str     | is_picture: Bool {
  full_stop        | "phrase"     | "."           | false
  brackets         | "para"       | " («–») "     | false
  important        | "important"  | "Slowly"      | false
  picture          | "graphic"    | ""            | true
  described        | "textobject" | "Hazard sign" | true
}

// An element that's opened without text has only what's put in it, so a cut can empty it. So has
// the second of two alternatives, if it's left open.
pub type Move =
  | open(Shape, Tag, has_text: Bool)
  | close
  | unlink
  | say(Tag)
  | trim(Trimming, Tag)
  | refer(Link, Tag, target: u8)
  | choose(Tag, Tag, is_open: Bool)
  | cell(Cell, Tag, MoreRows)
  | cite(Standard, Tag)
  | list(Standard, Tag, is_mixed: Bool)

// The comparisons with the model use the seeds below each of these, and reach.tests shows what
// those seeds cover.
pub const move_seeds = 500
pub const task_seeds = 200
pub const check_seeds = 200

// Generated lists are short and seldom nest, so this makes longer ones, with steps in their lists.
// Tags are rare in some, or nearly every manual would be withheld.
pub fn likely_moves(seed: u64) -> List<Move> {
  var rng = random.new(seed), moves = List<Move>()
  rarity = 2 + rng.below(8)
  for _ in 0..4 + rng.below(16) {
    tag = draw_tag(edit rng, rarity)
    step = Move.open(:step, draw_tag(edit rng, rarity), rng.below(4) > 0)
    trimming = Move.trim(Trimming.all[moves.size % Trimming.all.size], :untagged)
    match rng.below(17) {
      0 => {
        moves.push(:open(:procedure, tag, false))
        if rng.below(2) > 0 {
          moves.extend([:open(:warning, draw_tag(edit rng, 2), true), :close])
        }

        moves.push(step)
      }
      1 | 2 => moves.extend([:open(:substeps, tag, false), step])
      3 => moves.extend([:open(:stepalternatives, tag, false), step])
      4 | 5 => moves.extend([:close, step])
      6 | 7 => {
        shape = [Shape.warning, :caution, :danger, :note][rng.below(4)]
        moves.push(:open(shape, draw_tag(edit rng, 2), rng.below(2) > 0))
        moves.extend([:say(tag), trimming])
        if rng.below(2) > 0 { moves.push(:refer(:xref, tag, u8(rng.below(256)))) }
        if rng.below(5) == 0 { moves.push(:unlink) }
        moves.push(:close)
        if rng.below(4) == 0 { moves.extend([:open(:procedure, tag, false), step]) }
      }
      8 => moves.extend([:say(tag), trimming])
      9 => {
        is_open = rng.below(2) > 0
        moves.push(:choose(:relay, if tag == :untagged { :battery } else { tag }, is_open))
        if is_open {
          moves.extend([:say(draw_tag(edit rng, 2)), trimming, :close])
        }
      }
      10 => moves.extend([:close, :close])
      11 => moves.extend(draw_rows(edit rng, rarity))
      12 => {
        moves.push(:cite(Standard.all[rng.below(2)], tag))
        moves.push(:list(Standard.all[rng.below(2)], draw_tag(edit rng, 2), rng.below(2) > 0))
      }
      13 | 14 => moves.extend(draw_sections(edit rng, rarity))
      else => moves.push(:refer(Link.all[rng.below(Link.all.size)], tag, u8(rng.below(256))))
    }
  }

  moves
}

fn draw_rows(edit rng: random.Rng, rarity: Int) -> List<Move> {
  var moves = List<Move>()
  for _ in 0..1 + rng.below(3) {
    moves.push(:open([Shape.row, :tr][rng.below(2)], draw_tag(edit rng, rarity), false))
    moves.push(:cell(Cell.all[rng.below(4)], draw_tag(edit rng, rarity), rng.below(3)))
    if rng.below(4) == 0 { moves.push(:choose(:relay, :battery, false)) }
    moves.push(:close)
  }

  moves
}

// Tasks, beside or inside one another.
pub fn likely_tasks(seed: u64) -> List<Move> {
  var rng = random.new(seed), moves = List<Move>()
  for _ in 0..1 + rng.below(3) {
    moves.extend(draw_task(edit rng, 6))
    for _ in 0..rng.below(5) { moves.push(:close) }
  }

  moves
}

// A task with a warning somewhere in one of its parts. Its last procedure is left open.
fn draw_task(edit rng: random.Rng, rarity: Int) -> List<Move> {
  parts = [Shape.tasksummary, :taskprerequisites, :taskrelated]
  var around: List<Shape> = [parts[rng.below(3)]]
  for _ in 0..rng.below(3) {
    around.push([Shape.note, :itemizedlist, :procedure, :task, :tasksummary][rng.below(5)])
  }

  var moves: List<Move> = [:open(:task, draw_tag(edit rng, rarity), false)]
  for shape in around { moves.push(:open(shape, draw_tag(edit rng, rarity), true)) }
  moves.push(:open(:warning, draw_tag(edit rng, 2), true))
  if rng.below(3) == 0 { moves.push(:refer(:xref, :untagged, u8(rng.below(256)))) }
  if rng.below(5) == 0 { moves.push(:unlink) }
  for _ in 0..=around.size { moves.push(:close) }

  if rng.below(4) == 0 {
    moves.extend([:open(:procedure, draw_tag(edit rng, 2), true), :close])
  }

  moves.push(:open(:procedure, draw_tag(edit rng, rarity), false))
  moves.push(:open(:step, draw_tag(edit rng, rarity), true))
  moves
}

// A list or section, or one inside another, whose content may all be cut.
fn draw_sections(edit rng: random.Rng, rarity: Int) -> List<Move> {
  var moves = List<Move>()
  depth = 1 + rng.below(2)
  for _ in 0..depth {
    shape = [Shape.section, :chapter, :sect1, :itemizedlist, :variablelist][rng.below(5)]
    moves.push(:open(shape, draw_tag(edit rng, rarity), rng.below(8) == 0))
    moves.push(:open([Shape.title, :subtitle, :sectioninfo][rng.below(3)], :untagged, true))
    match rng.below(8) {
      0 => moves.push(:refer(:xref, :untagged, u8(rng.below(256))))
      1 => moves.extend([:open(:warning, :untagged, true), :close])
      2 => moves.push(:list(Standard.all[rng.below(2)], :untagged, false))
      else => {}
    }

    moves.push(:close)
  }

  for _ in 0..depth {
    if rng.below(3) > 0 { moves.push(:say(draw_tag(edit rng, 1))) }
    moves.push(:close)
  }

  moves
}

fn draw_tag(edit rng: random.Rng, rarity: Int) -> Tag {
  if rng.below(rarity) > 0 { :untagged } else { Tag.all[rng.below(Tag.all.size)] }
}
