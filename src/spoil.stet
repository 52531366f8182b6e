// Decides where a load may be tipped.
import ./grid { Spot }
import ./plan { Plan }
import ./tank { Tank }

// An open spot on the seabed or on a heap. The top row is kept clear, so that no heap can wall the
// shrimp off from the rest of the tank.
pub fn is_tip(tank: Tank, spot: Spot) -> Bool {
  spot.y > 0
    and tank.is_outside(spot)
    and tank.is_open(spot)
    and not tank.is_open(spot.toward(:down))
}

// Whether a grain that's put here might roll into the burrow, whichever way it goes. Cells that the
// shrimp has still to clear count as open, or it would pile its spoil on a blocked entrance.
pub fn could_roll_in(tank: Tank, plan: Plan, tip: Spot) -> Bool {
  var row: List<Spot> = [tip]
  spec var y = tip.y
  while not row.is_empty() {
    decreases max(tank.cells.height - y, 0)
    invariant every spot in row { spot.y == y }

    if row.any(spot => not tank.is_outside(spot) or plan.is_marked(spot)) { return true }
    var next_row = List<Spot>()
    for spot in row {
      for dx in -1..2 {
        if could_slide(tank, plan, spot, dx) { next_row.push_unique(spot.offset(dx, 1)) }
      }
    }

    row = next_row
    spec y += 1
  }

  false
}

fn could_slide(tank: Tank, plan: Plan, from: Spot, dx: Int) -> Bool {
  if will_be_open(tank, plan, from.toward(:down)) { return dx == 0 }
  will_be_open(tank, plan, from.offset(dx, 0)) and will_be_open(tank, plan, from.offset(dx, 1))
}

fn will_be_open(tank: Tank, plan: Plan, spot: Spot) -> Bool {
  tank.cells.has(spot)
    and (tank.is_open(spot) or tank.zones.at(spot) == :dug or plan.is_marked(spot))
}

// The cells from which a grain could end up in a chamber that has had to be dug again. Loose grains
// count as open, since a slope slumps once its foot is dug away.
pub fn catchment(tank: Tank, plan: Plan) -> Set<Spot> {
  var found = Set<Spot>()
  for chamber in plan.refilled { found.extend(plan.chambers[chamber]) }
  for y in reverse 0..tank.cells.height {
    for above in found.filter(spot => spot.y == y).map(spot => spot.toward(:up)) {
      if not may_open(tank, plan, above) { continue }
      for dx in -1..2 {
        if may_open(tank, plan, above.offset(dx, 0)) { found.add(above.offset(dx, 0)) }
      }
    }
  }

  found
}

fn may_open(tank: Tank, plan: Plan, spot: Spot) -> Bool {
  will_be_open(tank, plan, spot) or tank.cells.get(spot)?.is_loose == true
}
