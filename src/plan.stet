// Chooses the next chamber and the tunnel that leads to it.
import random
import ./grid { Grid, Spot }
import ./reach
import ./route
import ./scene { Scene }
import ./tank { Tank }

pub type Plan {
  pub readonly chambers: List<List<Spot>>,
  pub readonly chamber: Size? = none,    // The one that's being dug.
  pub readonly tunnel: List<Spot> = [],  // The cells on the way there that hadn't been dug.
  pub readonly entrance: Spot? = none,
  pub readonly start: Spot,
  pub readonly seabed: Size,                 // The row where it's drawn, below the start.
  pub readonly finished: Set<Size> = Set(),  // The chambers that have been called dug.
  pub readonly refilled: Set<Size> = Set(),  // Those of them that it has had to turn back to.
  chamber_at: Grid<Size?>,
  is_tunnel: Grid<Bool>,
  reluctance: Grid<Size>,  // An extra cost for each cell. It's uneven, so that tunnels wander.
}
  claim are_mapped(@chambers, @chamber_at)

spec fn are_mapped(chambers: [List<Spot>], chamber_at: Grid<Size?>) -> Bool {
  every spot: Spot {
    if chamber_at.get(spot) is some(some(index)) {
      index < chambers.size and chambers[index].has(spot)
    }
  }
}

// Whether there's a grain left to dig that no stones wall off.
pub spec fn Plan.has_work(self, tank: Tank) -> Bool {
  any spot: Spot {
    @is_next(spot)
      and tank.cells.has(spot)
      and not tank.is_open(spot)
      and reach.are_linked(tank.drawn, tank.start, spot)
  }
}

// Whether the chamber that's being dug has no grain left at all.
pub spec fn Plan.is_stale(self, tank: Tank) -> Bool {
  @chamber is some(chamber)
    and @chambers.get(chamber) is some(spots)
    and every spot in spots { tank.is_open(spot) }
}

// A tunnel avoids the top rows of the ground, where it would be an open trench.
const roof_thickness = 3

pub fn Plan.new(scene: Scene, edit rng: random.Rng) -> Plan {
  claim result.chambers == scene.chambers and result.start == scene.start

  (width, height) = (scene.cells.width, scene.cells.height)
  var chamber_at = Grid.filled<Size?>(width, height, none)
  for index, chamber in scene.chambers {
    invariant are_mapped(scene.chambers, chamber_at)

    for spot in chamber { chamber_at.set(spot, index) }
  }

  var reluctance = Grid.filled<Size>(width, height, 0)
  for edit extra in reluctance.items { extra = rng.below(24) }

  column = List.filled_by(height, y => scene.cells.at(Spot { x: scene.start.x, y }))
  Plan {
    chambers: scene.chambers,
    start: scene.start,
    seabed: column.find_where(cell => cell != :water) else height,
    chamber_at,
    is_tunnel: Grid.filled(width, height, false),
    reluctance,
  }
}

// Whether the cell is to be dug now, if it's solid.
pub fn Plan.is_next(self, spot: Spot) -> Bool {
  @is_tunnel.get(spot) == true
    or (@chamber is some(chamber) and @chamber_at.get(spot) is some(found) and found == chamber)
}

pub fn Plan.is_in_chamber(self, spot: Spot) -> Bool {
  @chamber_at.has(spot) and @chamber_at.at(spot) is not none
}

// Whether the cell belongs to the tunnel or to any chamber.
pub fn Plan.is_marked(self, spot: Spot) -> Bool { @is_tunnel.at(spot) or @is_in_chamber(spot) }

pub fn Plan.is_dug(self, tank: Tank, chamber: Size) -> Bool {
  claim result == every spot in @chambers[chamber] { tank.cells.get(spot) == :water }

  @chambers[chamber].all(spot => tank.is_open(spot))
}

// Makes later tunnels keep away from a spot where the ground has given way.
pub fn Plan.distrust(edit self, weak: Spot) {
  for spot in @reluctance.spots() {
    if spot.distance(weak) <= 4 { @reluctance.set(spot, @reluctance.at(spot) + 40) }
  }
}

pub fn Plan.mark_finished(edit self, chamber: Size) { @finished.add(chamber) }

// Makes later loads keep away from a chamber that has filled again.
pub fn Plan.mark_refilled(edit self, chamber: Size) { @refilled.add(chamber) }

// Chooses a tunnel from the ground as it is now. It leads to the chamber that's being dug, or else
// to the unfinished one that's easiest to tunnel to. Leaves `chamber` as none if there's none that
// can be reached.
pub fn Plan.choose(edit self, tank: Tank) {
  proved require @start == tank.start
  claim @chambers == old @chambers and @start == old @start
  claim if @chamber is none { @tunnel.is_empty() } else { @has_work(tank) and not @is_stale(tank) }

  if @chamber is some(chamber) and @is_dug(tank, chamber) { @chamber = none }
  found = route.cheapest(
    tank.cells,
    @start,
    (_, to) => @tunnel_cost(tank, to),
    spot => {
      chamber = try @chamber_at.at(spot)
      if tank.is_open(spot) or chamber != (@chamber else chamber) { none } else { 0 }
    },
  )

  for spot in @tunnel { @is_tunnel.set(spot, false) }
  @tunnel.clear()
  @chamber = none
  spots = found else return
  proof reach.link_path(tank.drawn, @start, @start, spots)
  @chamber = @chamber_at.at(spots.last() else @start)
  if spots.first_where(spot => not tank.is_outside(spot)) is some(spot) { @entrance = spot }
  @tunnel = spots.filter(spot => tank.zones.at(spot) == :undug and not @is_in_chamber(spot))
  for spot in @tunnel { @is_tunnel.set(spot, true) }
}

// Plans a tunnel through a blockage, when there's no chamber left to dig.
pub fn Plan.reopen(edit self, grains: [Spot]) {
  proved require @tunnel.is_empty()
  claim @chambers == old @chambers and @start == old @start and @chamber == old @chamber
  claim every spot in grains { @is_next(spot) }

  @tunnel.extend(grains)
  for spot in grains { @is_tunnel.set(spot, true) }
}

// Crossing the seabed costs more than digging, so that the entrance is near the start, and new
// tunnels branch from old ones.
fn Plan.tunnel_cost(self, tank: Tank, spot: Spot) -> Size? {
  if tank.is_outside(spot) { return 60 }
  if tank.zones.at(spot) == :dug { return 1 }
  effort = match tank.cells.at(spot) {
    :water => 4
    :mud => 10  // The shrimp prefers mud, whose roof never falls in.
    :sand | :mud_pellet => 20
    :packed_sand => 30
    :stone => return none
  }

  trench = if tank.depth(spot, roof_thickness + 1) <= roof_thickness { 60 } else { 0 }
  effort + trench + @reluctance.at(spot)
}

pub proof fn same_work(plan: Plan, before: Tank, after: Tank) {
  require after.has_same_water(before)
  claim plan.has_work(after) == plan.has_work(before)
    and plan.is_stale(after) == plan.is_stale(before)
}
