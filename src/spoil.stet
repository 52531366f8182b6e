// Decides where a load may be tipped. Two rules ask where a grain could end up, and they give
// different answers:
// - `could_roll_into_burrow` is the everyday one. It follows a grain over the slopes as they stand,
//   so it leaves room on the far side of each heap. A hasty shrimp skips it.
// - `slump_zone` only guards a dug chamber that the shrimp has had to turn back to. Digging it out
//   again takes away the foot of the slope above it, so this rule trusts no loose slope to stand.
//   That may leave no room at all, and then the rule is dropped.
import ./grid { Spot }
import ./plan { Plan }
import ./tank { Tank }

// What the two rules ask of one load.
pub type Care { may_roll_in: Bool, slump_zone: Set<Spot> }

// The shrimp takes the first of these that leaves it any room.
pub fn cares_to_try(tank: Tank, plan: Plan, is_hasty: Bool) -> [Care; 2] {
  [
    Care { may_roll_in: is_hasty, slump_zone: slump_zone(tank, plan) },
    Care { may_roll_in: is_hasty, slump_zone: Set() },
  ]
}

pub fn Care.allows(self, tank: Tank, plan: Plan, spot: Spot) -> Bool {
  is_tip(tank, spot)
    and not @slump_zone.has(spot)
    and (@may_roll_in or not could_roll_into_burrow(tank, plan, spot))
}

// An open spot on the seabed or on a heap. The top row is kept clear, so that no heap can wall the
// shrimp off from the rest of the tank.
pub fn is_tip(tank: Tank, spot: Spot) -> Bool {
  spot.y > 0
    and tank.is_outside(spot)
    and tank.is_open(spot)
    and not tank.is_open(spot.toward(:down))
}

// Whether a grain that's put here might roll into the burrow, whichever way it goes. Cells that the
// shrimp has still to clear count as open, or it would pile its spoil on a blocked entrance.
pub fn could_roll_into_burrow(tank: Tank, plan: Plan, tip: Spot) -> Bool {
  var row: List<Spot> = [tip]
  spec var y = tip.y
  while not row.is_empty() {
    decreases max(tank.cells.height - y, 0)
    invariant every spot in row { spot.y == y }

    if row.any(spot => not tank.is_outside(spot) or plan.is_marked(spot)) { return true }
    var next_row = List<Spot>()
    for spot in row {
      for dx in -1..2 {
        if could_slide(tank, plan, spot, dx) { next_row.push_unique(spot.offset(dx, 1)) }
      }
    }

    row = next_row
    spec y += 1
  }

  false
}

fn could_slide(tank: Tank, plan: Plan, from: Spot, dx: Int) -> Bool {
  if is_open_once_dug(tank, plan, from.toward(:down)) { return dx == 0 }
  is_open_once_dug(tank, plan, from.offset(dx, 0))
    and is_open_once_dug(tank, plan, from.offset(dx, 1))
}

fn is_open_once_dug(tank: Tank, plan: Plan, spot: Spot) -> Bool {
  tank.cells.has(spot)
    and (tank.is_open(spot) or tank.zones.at(spot) == :dug or plan.is_marked(spot))
}

// The cells from which a grain could slide or slump into a chamber that has filled again.
fn slump_zone(tank: Tank, plan: Plan) -> Set<Spot> {
  var found = Set<Spot>()
  for chamber in plan.refilled { found.extend(plan.chambers[chamber]) }
  for y in reverse 0..tank.cells.height {
    for above in found.filter(spot => spot.y == y).map(spot => spot.toward(:up)) {
      if not is_open_once_slumped(tank, plan, above) { continue }
      for dx in -1..2 {
        if is_open_once_slumped(tank, plan, above.offset(dx, 0)) { found.add(above.offset(dx, 0)) }
      }
    }
  }

  found
}

fn is_open_once_slumped(tank: Tank, plan: Plan, spot: Spot) -> Bool {
  is_open_once_dug(tank, plan, spot) or tank.cells.get(spot)?.is_loose == true
}
