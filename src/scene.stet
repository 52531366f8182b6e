// Reads the educator's scene file. README.md describes the format.
import ./cell { Cell }
import ./grid { Direction, Grid, Spot }
import ./lookout { Predator, Seconds, Visit }

pub data Scene {
  cells: Grid<Cell>,
  chambers: List<List<Spot>>,  // Each is a group of marked cells that touch, in reading order.
  start: Spot,
  visits: List<Visit>,
}

pub table Problem | message: Str {
  no_drawing      | "there's no drawing"
  unknown_symbol  | "a drawing may only have the symbols ~ . = # s m @"
  uneven_row      | "this row isn't as wide as the first one"
  solid_top       | "the top row has to be water"
  no_shrimp       | "the drawing needs an @, where the shrimp starts"
  second_shrimp   | "there's more than one @"
  buried_shrimp   | "the @ needs open water all the way above it"
  bad_visit       | "expected a line like: predator shark at 8:00 for 0:40 from left"
  bad_predator    | "a predator is a shark, a grouper or a barracuda"
  bad_time        | "a time is written as 8:00 or 1:08:00, and is under 24 hours"
  brief_visit     | "a predator needs at least a second to pass"
}

// `line` is none if the mistake is in the scene as a whole.
pub data Mistake { line: Int?, problem: Problem }

type Row { line: Int, symbols: Str }

table cell_for(symbol: u8) -> Cell? {
  '~' or '@' => :water
  '.' or 's' => :sand
  '=' or 'm' => :mud
  '#'        => :stone
  else       => none
}

pub fn parse(text: Str) -> Scene {
  var rows = List<Row>(), visits = List<Visit>()
  for index, whole_line in text.trim_prefix("\u{feff}").lines() {
    line = whole_line.cut_text("//").0.trim()
    if line.starts_with("predator") {
      visits.push(read_visit(line) catch problem { fail Mistake { line: index + 1, problem } })
    } else if not line.is_empty() {
      rows.push(Row { line: index + 1, symbols: line })
    }
  }

  cells = read_cells(rows)
  Scene { cells, chambers: find_chambers(rows, cells), start: find_start(rows, cells), visits }
}

fn read_visit(line: Str) -> Visit {
  words = line.words().list()
  ["predator", name, "at", arrives, "for", stays, "from", side] = words else fail Problem.bad_visit
  if side is not "left" | "right" { fail Problem.bad_visit }
  visit = Visit {
    predator: Predator.from_name(name) else fail Problem.bad_predator,
    arrives: read_time(arrives) else fail Problem.bad_time,
    stays: read_time(stays) else fail Problem.bad_time,
    is_from_left: side == "left",
  }

  if visit.stays == 0 { fail Problem.brief_visit }
  visit
}

fn read_time(text: Str) -> Seconds? {
  parts = text.split(':').list()
  if parts.size is not 2 | 3 { return none }
  var seconds = 0
  for index, part in parts {
    number = try Seconds.of(try part.parse_digits(10))
    if index > 0 and (part.size != 2 or number >= 60) { return none }
    seconds = seconds * 60 + number
  }

  Seconds.of(seconds)
}

fn read_cells(rows: [Row]) -> Grid<Cell> {
  top = rows.first() else fail Mistake { line: none, problem: :no_drawing }
  var items = List<Cell>()
  for y, row in rows {
    for symbol in row.symbols.bytes {
      cell = cell_for(symbol) else fail Mistake { line: row.line, problem: :unknown_symbol }
      if y == 0 and cell != :water { fail Mistake { line: row.line, problem: :solid_top } }
      items.push(cell)
    }

    if row.symbols.size != top.symbols.size {
      fail Mistake { line: row.line, problem: :uneven_row }
    }
  }

  Grid { width: top.symbols.size, height: rows.size, items }
}

fn find_start(rows: [Row], cells: Grid<Cell>) -> Spot {
  starts = cells.spots().filter(spot => rows[spot.y].symbols[spot.x] == '@')
  start = starts.first() else fail Mistake { line: none, problem: :no_shrimp }
  if starts.get(1) is some(second) {
    fail Mistake { line: rows[second.y].line, problem: :second_shrimp }
  }

  for y in 0..start.y {
    if cells.at(Spot { x: start.x, y }) != :water {
      fail Mistake { line: rows[start.y].line, problem: :buried_shrimp }
    }
  }

  start
}

fn find_chambers(rows: [Row], cells: Grid<Cell>) -> List<List<Spot>> {
  marks = cells.spots().filter(spot => rows[spot.y].symbols[spot.x] is 's' | 'm')
  var ungrouped = Set.of(marks), chambers = List<List<Spot>>()
  for first in marks {
    if not ungrouped.swap_remove(first) { continue }
    var chamber = List<Spot>(), pending: List<Spot> = [first]
    while pending.pop() is some(spot) {
      chamber.push(spot)
      for direction in Direction.all {
        next = spot.toward(direction)
        if ungrouped.swap_remove(next) { pending.push(next) }
      }
    }

    chambers.push(chamber.sorted_by(spot => (spot.y, spot.x)))
  }

  chambers
}
