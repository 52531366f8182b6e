// Which cells the shrimp could dig its way between. Only proofs use this.
import ./cell { Cell }
import ./grid { Grid, Spot }

pub spec fn can_enter(cells: Grid<Cell>, spot: Spot) -> Bool {
  cells.get(spot) is some(cell) and cell != :stone
}

// Whether a region has only stones and glass around it.
pub spec fn is_walled(cells: Grid<Cell>, region: SpecSet<Spot>) -> Bool {
  every from: Spot {
    every to: Spot {
      if region.has(from) and to.is_beside(from) and can_enter(cells, to) { region.has(to) }
    }
  }
}

// Whether no wall of stones parts two spots.
pub spec fn are_linked(cells: Grid<Cell>, a: Spot, b: Spot) -> Bool {
  opaque
  every region: SpecSet<Spot> {
    if is_walled(cells, region) { region.has(a) == region.has(b) }
  }
}

pub proof fn link_itself(cells: Grid<Cell>, spot: Spot) { claim are_linked(cells, spot, spot) }

pub proof fn link_step(cells: Grid<Cell>, start: Spot, from: Spot, to: Spot) {
  require are_linked(cells, start, from),
    to.is_beside(from),
    can_enter(cells, from),
    can_enter(cells, to)
  claim are_linked(cells, start, to)
}

pub proof fn linked_is_inside(cells: Grid<Cell>, region: SpecSet<Spot>, a: Spot, b: Spot) {
  require is_walled(cells, region), are_linked(cells, a, b)
  claim region.has(a) == region.has(b)
}

// Each spot of a path is linked to whatever its origin is.
pub proof fn link_path(cells: Grid<Cell>, start: Spot, origin: Spot, spots: [Spot]) {
  require can_enter(cells, origin), are_linked(cells, start, origin)
  require every i, spot in spots {
    spot.is_beside(if i == 0 { origin } else { spots[i - 1] }) and can_enter(cells, spot)
  }

  claim every spot in spots { are_linked(cells, start, spot) }

  if spots.last() is some(end) {
    earlier = spots[..spots.size - 1]
    link_path(cells, start, origin, earlier)

    // The path is linked as far as its last step, and that step adds one more link.
    link_step(cells, start, earlier.last() else origin, end)
  }
}
