// Reads the educator's scene file. README.md describes the format.
import ./cell { Cell }
import ./grid { Direction, Grid, Spot }
import ./lookout { Predator, Seconds, Visit }

pub data Scene {
  cells: Grid<Cell>,
  chambers: List<List<Spot>>,  // Each is a group of marked cells that touch, in reading order.
  start: Spot,
  visits: List<Visit>,
  title: Text?,
  names: Map<Size, Text>,  // By the chamber's index.
}

pub table Problem | message: Str {
  no_drawing      | "there's no drawing"
  unknown_symbol  | "a drawing may only have the symbols ~ . = # s m @"
  uneven_row      | "this row isn't as wide as the first one"
  solid_top       | "the top row has to be water"
  no_shrimp       | "the drawing needs an @, where the shrimp starts"
  second_shrimp   | "there's more than one @"
  buried_shrimp   | "the @ needs open water all the way above it"
  bad_visit       | "expected a line like: predator shark at 8:00 for 0:40 from left"
  bad_predator    | "a predator is a shark, a grouper or a barracuda"
  bad_time        | "a time is written as 8:00 or 1:08:00, and is under 24 hours"
  brief_visit     | "a predator needs at least a second to pass"
  bad_title       | "a title has 1 to 40 characters, from A to Z, digits, spaces and . , : ! - '"
  second_title    | "there's more than one title"
  bad_chamber     | "expected a line like: chamber 2 Nursery"
  bad_name        | "a name has 1 to 20 characters, from A to Z, digits, spaces and . , : ! - '"
  second_name     | "this chamber already has a name"
  unknown_chamber | "the drawing has no chamber with this number"
}

// `line` is none if the mistake is in the scene as a whole.
pub data Mistake { line: Int?, problem: Problem }

type Row { line: Int, symbols: Str }

// A line that names a chamber. Its number can't be checked until the drawing has been read.
type Naming { line: Int, number: Int, name: Str }

const max_title = 40
const max_name = 20

table cell_for(symbol: u8) -> Cell? {
  '~' or '@' => :water
  '.' or 's' => :sand
  '=' or 'm' => :mud
  '#'        => :stone
  else       => none
}

pub fn parse(text: Str) -> Scene {
  var rows = List<Row>(), visits = List<Visit>(), namings = List<Naming>()
  var title: Text? = none
  for index, whole_line in text.trim_prefix("\u{feff}").lines() {
    line = whole_line.cut_text("//").0.trim()
    (keyword, rest) = cut_word(line)
    if line.starts_with("predator") {
      visits.push(read_visit(line) catch problem { fail Mistake { line: index + 1, problem } })
    } else if keyword == "title" {
      if not is_wording(rest, max_title) { fail Mistake { line: index + 1, problem: :bad_title } }
      if title is not none { fail Mistake { line: index + 1, problem: :second_title } }
      title = rest
    } else if keyword == "chamber" {
      namings.push(read_naming(index + 1, rest))
    } else if not line.is_empty() {
      rows.push(Row { line: index + 1, symbols: line })
    }
  }

  cells = read_cells(rows)
  (chambers, start) = (find_chambers(rows, cells), find_start(rows, cells))
  Scene { cells, chambers, start, visits, title, names: match_names(namings, chambers.size) }
}

// The first word of a trimmed line, and what follows it.
fn cut_word(line: Str) -> (Str, Str) {
  word = line.words().first() else ""
  (word, line.trim_prefix(word).trim())
}

fn is_wording(text: Str, max_size: Size) -> Bool {
  1 <= text.size <= max_size
    and text.bytes.all(byte => byte.is_letter() or byte.is_digit() or " .,:!-'".has(byte))
}

fn read_naming(line: Int, text: Str) -> Naming {
  (digits, name) = cut_word(text)
  number = digits.parse_digits(10) else fail Mistake { line, problem: :bad_chamber }
  if not is_wording(name, max_name) { fail Mistake { line, problem: :bad_name } }
  Naming { line, number, name }
}

fn match_names(namings: [Naming], chamber_count: Size) -> Map<Size, Text> {
  var names = Map<Size, Text>()
  for Naming { line, number, name } in namings {
    if not 1 <= number <= chamber_count { fail Mistake { line, problem: :unknown_chamber } }
    if names.has(number - 1) { fail Mistake { line, problem: :second_name } }
    names[number - 1] = name
  }

  names
}

fn read_visit(line: Str) -> Visit {
  words = line.words().list()
  ["predator", name, "at", arrives, "for", stays, "from", side] = words else fail Problem.bad_visit
  if side is not "left" | "right" { fail Problem.bad_visit }
  visit = Visit {
    predator: Predator.from_name(name) else fail Problem.bad_predator,
    arrives: read_time(arrives) else fail Problem.bad_time,
    stays: read_time(stays) else fail Problem.bad_time,
    is_from_left: side == "left",
  }

  if visit.stays == 0 { fail Problem.brief_visit }
  visit
}

pub fn read_time(text: Str) -> Seconds? {
  parts = text.split(':').list()
  if parts.size is not 2 | 3 { return none }
  var seconds = 0
  for index, part in parts {
    number = try Seconds.of(try part.parse_digits(10))
    if index > 0 and (part.size != 2 or number >= 60) { return none }
    seconds = seconds * 60 + number
  }

  Seconds.of(seconds)
}

fn read_cells(rows: [Row]) -> Grid<Cell> {
  top = rows.first() else fail Mistake { line: none, problem: :no_drawing }
  var items = List<Cell>()
  for y, row in rows {
    for symbol in row.symbols.bytes {
      cell = cell_for(symbol) else fail Mistake { line: row.line, problem: :unknown_symbol }
      if y == 0 and cell != :water { fail Mistake { line: row.line, problem: :solid_top } }
      items.push(cell)
    }

    if row.symbols.size != top.symbols.size {
      fail Mistake { line: row.line, problem: :uneven_row }
    }
  }

  Grid { width: top.symbols.size, height: rows.size, items }
}

fn find_start(rows: [Row], cells: Grid<Cell>) -> Spot {
  starts = cells.spots().filter(spot => rows[spot.y].symbols[spot.x] == '@')
  start = starts.first() else fail Mistake { line: none, problem: :no_shrimp }
  if starts.get(1) is some(second) {
    fail Mistake { line: rows[second.y].line, problem: :second_shrimp }
  }

  for y in 0..start.y {
    if cells.at(Spot { x: start.x, y }) != :water {
      fail Mistake { line: rows[start.y].line, problem: :buried_shrimp }
    }
  }

  start
}

fn find_chambers(rows: [Row], cells: Grid<Cell>) -> List<List<Spot>> {
  marks = cells.spots().filter(spot => rows[spot.y].symbols[spot.x] is 's' | 'm')
  var ungrouped = Set.of(marks), chambers = List<List<Spot>>()
  for first in marks {
    if not ungrouped.swap_remove(first) { continue }
    var chamber = List<Spot>(), pending: List<Spot> = [first]
    while pending.pop() is some(spot) {
      chamber.push(spot)
      for direction in Direction.all {
        next = spot.toward(direction)
        if ungrouped.swap_remove(next) { pending.push(next) }
      }
    }

    chambers.push(chamber.sorted_by(spot => (spot.y, spot.x)))
  }

  chambers
}
