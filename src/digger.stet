// The shrimp's mind. It only reads the tank, and proposes one move at a time.
part proofs/errands

import random
import ./grid { Direction, Spot }
import ./plan { Plan }
import ./reach { can_enter }
import ./route
import ./spoil
import ./tank { Move, Tank, full_load, has_same_stones, keeps_zones }

// How far below the seabed it likes to wait out a warning.
const safe_depth = 4

pub type Errand = dig | haul | hide | go_home

// One step of a route, and whether its cell was open when the route was chosen.
type Leg { spot: Spot, is_open: Bool }

fn Leg.is_as_planned(self, tank: Tank) -> Bool {
  tank.is_open(@spot) == @is_open and not tank.is_forbidden(tank.shrimp, @spot)
}

pub type Digger {
  pub readonly errand: Errand = :dig,
  pub readonly is_idle: Bool = false,  // It has nothing to do until something changes.
  legs: Deque<Leg> = Deque(),
  tip_column: Int = 0,     // Where it would like to tip this load.
  is_hasty: Bool = false,  // It won't check whether this load can roll back in.
  wary_until: Size = 2,    // It won't be hasty until it has carried this many loads.
  loads: Size = 0,
  rng: random.Rng,
}
  claim if @is_idle { @legs.is_empty() }

pub fn Digger.new(take rng: random.Rng) -> Digger {
  claim every tank: Tank { result.fits(tank) }

  Digger { rng }
}

// Makes it drop its route, and think again.
pub fn Digger.interrupt(edit self) {
  claim every tank: Tank { @fits(tank) }

  @legs.clear()
  @is_idle = false
}

// After spoil has slid back in, it takes care for a while.
pub fn Digger.grow_wary(edit self) {
  @is_hasty = false
  @wary_until = @loads + 10
}

pub fn Digger.next_move(edit self, tank: Tank, plan: Plan) -> Move {
  proved require @fits(tank) and @may_rest(tank, plan)

  // It never proposes a move that the tank would refuse.
  claim tank.allows(result)
  claim @fits_after(tank, result)
  claim @may_rest(tank, plan) and if @is_idle { result == :rest }

  // With no warning, it can't walk about forever.
  claim if not tank.is_warned and not @is_idle and result is :rest | :walk(_) {
    @errands_left(tank, plan, tank.shrimp_after(result))
      < (old self).errands_left(tank, plan, tank.shrimp)
  }

  // It only wriggles to take cover, or to bring a load out. It walks to its work, and to its home.
  claim if result is :wriggle(_) { tank.is_warned or (@errand == :haul and tank.load.size > 0) }

  if @legs.first() is some(next) and not next.is_as_planned(tank) { @interrupt() }
  if @legs.is_empty() and not @is_idle { @set_out(tank, plan) }
  leg = @legs.pop_front() else return :rest
  direction = way_to(tank, leg.spot)
  match @errand {
    :dig if not leg.is_open => {
      @legs.clear()
      :dig(direction)
    }
    :haul if @legs.is_empty() => :drop(direction)
    :dig | :haul | :hide | :go_home => if leg.is_open {
      :walk(direction)
    } else {
      :wriggle(direction)
    }
  }
}

fn way_to(tank: Tank, spot: Spot) -> Direction {
  proved require spot.is_beside(tank.shrimp)
  claim never panics
  claim tank.shrimp.toward(result) == spot

  Direction.all.first_where(way => tank.shrimp.toward(way) == spot)
    else panic("a route's next cell is always beside the shrimp")
}

// Chooses an errand and its route.
fn Digger.set_out(edit self, tank: Tank, plan: Plan) {
  proved require @legs.is_empty()
  claim @fits(tank) and @may_rest(tank, plan)
  claim if @legs.first() is some(next) { next.is_as_planned(tank) }
  claim every leg in @legs.items() { leg.is_open == tank.is_open(leg.spot) }
  claim @is_idle == @legs.is_empty()
  claim if @errand == :go_home and @legs.items().last() is some(end) {
    way_home(tank, plan, end.spot) < way_home(tank, plan, tank.shrimp)
  }

  if tank.is_warned {
    return @follow(tank, :hide, route_to_shelter(tank, plan) else [])
  }

  is_unloading = @errand == :haul and not tank.load.is_empty()
  has_room = tank.load.size < full_load and not is_unloading
  if has_room and route_to_work(tank, plan) is some(spots) {
    @follow(tank, :dig, spots)
  } else if not tank.load.is_empty() {
    if not is_unloading { @choose_tip_column(plan) }
    @follow(tank, :haul, @route_to_unload(tank, plan) else [])
  } else {
    @follow(tank, :go_home, route_home(tank, plan) else [])
  }
}

fn Digger.follow(edit self, tank: Tank, errand: Errand, spots: [Spot]) {
  proved require @legs.is_empty()
  claim @errand == errand
    and @is_idle == spots.is_empty()
    and are_legs_of(@legs.items(), tank, spots)

  @errand = errand
  @is_idle = spots.is_empty()
  for spot in spots { @legs.push_back(Leg { spot, is_open: tank.is_open(spot) }) }
}

// The heaps spread as they grow, on both sides of the entrance. A hasty load is tipped at its lip.
fn Digger.choose_tip_column(edit self, plan: Plan) {
  @loads += 1
  spread = 2 + (2 * @loads * full_load).isqrt()
  @is_hasty = @loads > @wary_until and @rng.chance(0.12)
  distance = if @is_hasty { 1 } else { 3 + @rng.below(spread) }
  @tip_column = (plan.entrance else plan.start).x
    + if @loads % 2 == 0 { distance } else { -distance }
}

// The shrimp would rather walk than swim, and only digs off its plan to save a very long way.
fn step_cost(tank: Tank, plan: Plan, to: Spot) -> Size? {
  claim if tank.cells.has(to) { (result is not none) == can_enter(tank.cells, to) }

  if tank.is_open(to) {
    return if is_in_midwater(tank, to) { 3 } else { 1 }
  }

  if tank.cells.get(to) == :stone { return none }
  if is_work(tank, plan, to) { 8 } else if tank.is_outside(to) { 40 } else { 200 }
}

fn is_in_midwater(tank: Tank, spot: Spot) -> Bool {
  [-1, 0, 1].all(dx => tank.is_open(spot.offset(dx, 1)))
}

fn is_work(tank: Tank, plan: Plan, spot: Spot) -> Bool {
  tank.is_debris(spot) or (plan.is_next(spot) and not tank.is_open(spot))
}

// Repairs come before any new digging.
fn route_to_work(tank: Tank, plan: Plan) -> List<Spot>? {
  claim if result is some(spots) {
    is_passable(tank, spots) and spots.last() is some(goal) and not tank.is_open(goal)
  }

  claim if result is none { tank.is_clear() and not plan.has_work(tank) }

  needs_repair = tank.has_debris()
  found = route.cheapest(
    tank.cells,
    tank.shrimp,
    (_, to) => step_cost(tank, plan, to),
    spot => work_cost(tank, plan, needs_repair, spot),
  )

  proof if found is none { no_work_is_missed(tank, plan, needs_repair) }
  found
}

fn work_cost(tank: Tank, plan: Plan, needs_repair: Bool, spot: Spot) -> Size? {
  if is_work(tank, plan, spot) and tank.is_debris(spot) == needs_repair { 0 } else { none }
}

// The route's last spot is where the grain goes.
fn Digger.route_to_unload(self, tank: Tank, plan: Plan) -> List<Spot>? {
  claim if result is some(spots) { leads_to_open_water(tank, spots) }

  for care in spoil.cares_to_try(tank, plan, @is_hasty) {
    if @route_to_tip(tank, plan, care) is some(spots) { return spots }
  }

  none
}

// Low spots are better, to keep the heaps from growing up into the predators' path.
fn Digger.route_to_tip(self, tank: Tank, plan: Plan, care: spoil.Care) -> List<Spot>? {
  claim if result is some(spots) { leads_to_open_water(tank, spots) }

  found = route.cheapest(
    tank.cells,
    tank.shrimp,
    (_, to) => step_cost(tank, plan, to),
    spot => {
      if spot == tank.shrimp or not care.allows(tank, plan, spot) { return none }
      height = max((plan.entrance else plan.start).y - spot.y, 0)
      6 * (spot.x - @tip_column).abs() + 5 * height
    },
  )

  if found is not none or not care.allows(tank, plan, tank.shrimp) { return found }

  // It's standing in the last place that's left, so it steps aside.
  way = try Direction.all.first_where(way => tank.is_open(tank.shrimp.toward(way)))
  [tank.shrimp.toward(way), tank.shrimp]
}

// If there's no burrow yet, or its entrance is blocked, this digs in.
fn route_to_shelter(tank: Tank, plan: Plan) -> List<Spot>? {
  claim if result is some(spots) { is_passable(tank, spots) }
  claim if result?.first() is some(next) { not tank.is_forbidden(tank.shrimp, next) }

  route.cheapest(
    tank.cells,
    tank.shrimp,
    (from, to) => if tank.is_forbidden(from, to) { none } else { step_cost(tank, plan, to) },
    spot => if tank.is_outside(spot) {
      none
    } else {
      6 * (safe_depth - tank.depth(spot, safe_depth))
    },
  )
}

// The middle of the largest chamber.
fn find_home(chambers: [List<Spot>]) -> Spot? {
  chamber = try chambers.max_by(spots => spots.size)
  Spot {
    x: chamber.sum(spot => spot.x) / chamber.size,
    y: chamber.sum(spot => spot.y).ceil_div(chamber.size),
  }
}

// It goes as near to its home as it can walk.
fn route_home(tank: Tank, plan: Plan) -> List<Spot>? {
  claim if result is some(spots) {
    is_passable(tank, spots) and every spot in spots { tank.is_open(spot) }
  }

  claim if result?.last() is some(end) {
    way_home(tank, plan, end) < way_home(tank, plan, tank.shrimp)
  }

  home = try find_home(plan.chambers)
  route.cheapest(
    tank.cells,
    tank.shrimp,
    (_, to) => if tank.is_open(to) { 1 } else { none },
    spot => if tank.is_outside(spot) { none } else { tank.cells.items.size * spot.distance(home) },
  )
}
