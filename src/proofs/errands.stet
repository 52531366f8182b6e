// What stays true of the digger's route from one second to the next.
part of digger

pub spec fn Digger.fits(self, tank: Tank) -> Bool {
  opaque
  @fits_from(tank, tank.shrimp, tank.load.size)
}

// Whether the rest of the route will fit once the move has been made.
pub spec fn Digger.fits_after(self, tank: Tank, move: Move) -> Bool {
  opaque
  match move {
    :rest => @fits(tank)
    :walk(way) | :wriggle(way) => @fits_from(tank, tank.shrimp.toward(way), tank.load.size)
    :dig(_) | :drop(_) => @legs.is_empty()
  }
}

// The route leads on from where the shrimp is, has no stones, and suits the errand. Sliding sand
// can change none of that.
spec fn Digger.fits_from(self, tank: Tank, shrimp: Spot, load: Int) -> Bool {
  legs = @legs.items()
  goal = legs.last() else return true
  suits_errand = match @errand {
    :dig => load < 3 and not goal.is_open
    :haul => load > 0 and goal.is_open and tank.is_outside(goal.spot)
    :hide => tank.is_warned
    :go_home => every leg in legs { leg.is_open }
  }

  suits_errand and every i, leg in legs {
    leg.spot.is_beside(if i == 0 { shrimp } else { legs[i - 1].spot })
      and can_enter(tank.cells, leg.spot)
  }
}

spec fn is_passable(tank: Tank, spots: [Spot]) -> Bool {
  every i, spot in spots {
    spot.is_beside(if i == 0 { tank.shrimp } else { spots[i - 1] }) and can_enter(tank.cells, spot)
  }
}

spec fn leads_to_open_water(tank: Tank, spots: [Spot]) -> Bool {
  is_passable(tank, spots)
    and spots.last() is some(goal)
    and tank.is_open(goal)
    and tank.is_outside(goal)
}

spec fn are_legs_of(legs: [Leg], tank: Tank, spots: [Spot]) -> Bool {
  legs.size == spots.size and every i, leg in legs {
    leg.spot == spots[i] and leg.is_open == tank.is_open(leg.spot)
  }
}

// Neither a move nor sliding sand shifts a stone, or makes the outside smaller.
pub proof fn still_fits(digger: Digger, before: Tank, move: Move, after: Tank) {
  require digger.fits_after(before, move), after.is_warned == before.is_warned
  require has_same_stones(before.cells, after.cells), keeps_zones(before.zones, after.zones)
  require after.shrimp == before.shrimp_after(move)
  require move is :dig(_) | :drop(_) or after.load.size == before.load.size
  claim digger.fits(after)

  prove every spot: Spot {
    can_enter(after.cells, spot) == can_enter(before.cells, spot)
  }
}

pub spec fn Digger.has_same_route(self, other: Digger) -> Bool {
  identical(@legs, other.legs) and @errand == other.errand and @is_idle == other.is_idle
}

// With no warning and no load, it's only idle if there's nothing to repair or to dig.
pub spec fn Digger.may_rest(self, tank: Tank, plan: Plan) -> Bool {
  not @is_idle
    or tank.is_warned
    or tank.load.size > 0
    or (tank.is_clear() and not plan.has_work(tank))
}

// Whether the shrimp is shut in a region that has no work.
spec fn lacks_work(tank: Tank, plan: Plan, needs_repair: Bool, region: SpecSet<Spot>) -> Bool {
  route.is_dead_end(
    tank.cells,
    tank.shrimp,
    region,
    (_, to) => step_cost(tank, plan, to),
    spot => work_cost(tank, plan, needs_repair, spot),
  )
}

// Only stones stop the search, and there are none between the shrimp and anywhere that it has dug.
proof fn no_work_is_missed(tank: Tank, plan: Plan, needs_repair: Bool) {
  require needs_repair == not tank.is_clear()
  require any region: SpecSet<Spot> { lacks_work(tank, plan, needs_repair, region) }
  claim tank.is_clear() and not plan.has_work(tank)

  prove every region: SpecSet<Spot> {
    if lacks_work(tank, plan, needs_repair, region) { tank.is_clear() and not plan.has_work(tank) }
  } by {
    // The region has the shrimp, so it has the start, and all that's linked to the start.
    reach.linked_is_inside(tank.drawn, region, tank.start, tank.shrimp)
  }
}

// How far a spot is from home. Any spot in the burrow counts as nearer than one outside.
spec fn way_home(tank: Tank, plan: Plan, spot: Spot) -> (Int, Int) {
  if tank.is_outside(spot) { return (1, 0) }
  home = find_home(plan.chambers) else return (0, 0)
  (0, max(spot.x - home.x, home.x - spot.x) + max(spot.y - home.y, home.y - spot.y))
}

// This falls with each step while the ground stays as it is. A route that's out of date is dropped
// for a new one, each route home ends nearer than the last, and any other ends with a dig or a
// drop.
pub spec fn Digger.errands_left(self, tank: Tank, plan: Plan, shrimp: Spot) -> (Int, Int, Int) {
  opaque

  claim result.0 >= 0 and result.1 >= 0 and result.2 >= 0

  legs = @legs.items()
  if legs.any(leg => leg.is_open != tank.is_open(leg.spot)) { return (3, 0, legs.size) }
  if legs.size > 0 and @errand != :go_home { return (0, 0, legs.size) }
  (zone, distance) = way_home(tank, plan, legs.last()?.spot else shrimp)
  (1 + zone, distance, legs.size)
}

pub proof fn same_errands(
  plan: Plan,
  digger: Digger,
  tank: Tank,
  later_digger: Digger,
  later_tank: Tank,
  shrimp: Spot,
) {
  require later_digger.has_same_route(digger),
    later_tank.has_same_water(tank),
    later_tank.zones == tank.zones
  claim later_digger.errands_left(later_tank, plan, shrimp)
    == digger.errands_left(tank, plan, shrimp)
}
