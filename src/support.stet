// Decides when packed sand comes loose for lack of support. Loose sand needs no such help, since it
// can only come to rest on something that's held. There are two rules, and each finds grains that
// the other doesn't:
// - `is_lone` is for one grain with water on all four sides. It may be held by a corner, but it
//   would look as if it floated. That's quick to see, so the tank's sweep asks as it comes to each
//   grain, and the grain falls at once.
// - `unheld_grains` is for a piece of any size that has been cut free. Corners hold it, so that a
//   stepped roof stays up. That takes a search of the whole tank, so it's done between sweeps.
import random
import ./cell { Cell }
import ./grid { Direction, Grid, Spot }
import ./tank { Slide, Tank }

// One second of sliding. If nothing slides, every grain is held. The loose sand goes first, since
// it may fill the gap that the shrimp has just dug.
pub fn slide(edit tank: Tank, edit rng: random.Rng) -> List<Slide> {
  slides = tank.slide(edit rng)
  if slides.is_empty() and loosen_unheld(edit tank) { tank.slide(edit rng) } else { slides }
}

// Returns whether any grain wasn't held.
pub fn loosen_unheld(edit tank: Tank) -> Bool {
  claim tank.has_same_shape(old tank)

  unheld = unheld_grains(tank.cells)
  for spot in unheld { tank.unpack(spot) }
  not unheld.is_empty()
}

pub fn is_lone(cells: Grid<Cell>, spot: Spot) -> Bool {
  Direction.all.all(direction => cells.get(spot.toward(direction)) == :water)
}

// A grain is held if it touches firm mud, stone, or the tank's floor or side, directly or through
// other grains. Corners count.
fn unheld_grains(cells: Grid<Cell>) -> List<Spot> {
  var is_held = Grid.filled(cells.width, cells.height, false), doubtful = List<Spot>()

  // Nearly every grain stands on one that's held, so a pass from the floor up leaves few in doubt.
  for y in reverse 0..cells.height {
    for x in 0..cells.width {
      spot = Spot { x, y }
      if cells.at(spot) == :water { continue }
      if has_hold(cells, is_held, spot) { is_held.set(spot, true) } else { doubtful.push(spot) }
    }
  }

  loop {
    decreases doubtful.size

    var rest = List<Spot>()
    for spot in doubtful {
      if has_hold(cells, is_held, spot) { is_held.set(spot, true) } else { rest.push(spot) }
    }

    if rest.size == doubtful.size { return rest }
    doubtful = rest
  }
}

// Whether a grain is fixed in place, or touches one that's known to be held.
fn has_hold(cells: Grid<Cell>, is_held: Grid<Bool>, spot: Spot) -> Bool {
  if spot.x == 0 or spot.x == cells.width - 1 or spot.y == cells.height - 1 { return true }
  cells.at(spot) is :mud | :stone
    or [1, 0, -1].any(dy => [0, -1, 1].any(dx => is_held.get(spot.offset(dx, dy)) == true))
}
