// Finds the grains that stand between the shrimp and where it wants to go.
import ./grid { Spot }
import ./reach { are_linked }
import ./route
import ./tank { Tank }

// The fewest grains to dig for an open way to any of the goals. The list is empty if there's such a
// way already, and none if stones block every way.
pub fn find(tank: Tank, goals: [Spot]) -> List<Spot>? {
  claim if result is some(grains) and grains.is_empty() {
    any goal in goals { tank.can_walk_to(goal) }
  }

  claim if result?.last() is some(grain) {
    tank.cells.has(grain) and not tank.is_open(grain) and are_linked(tank.drawn, tank.start, grain)
  }

  wanted = Set.of(goals)
  spots = try route.cheapest(
    tank.cells,
    tank.shrimp,
    (_, to) => step_cost(tank, to),
    spot => if wanted.has(spot) { 0 } else { none },
  )

  proof reach.link_path(tank.drawn, tank.start, tank.shrimp, spots)
  spots.filter(spot => not tank.is_open(spot))
}

// The grains between the shrimp and the top of the tank.
pub fn way_out(tank: Tank) -> List<Spot> {
  top_row = List.filled_by(tank.cells.width, x => Spot { x, y: 0 })
  find(tank, top_row) else panic("no stones lie above where the shrimp started")
}

// One grain costs more than the longest walk.
fn step_cost(tank: Tank, to: Spot) -> Size? {
  match tank.cells.at(to) {
    :water => 1
    :stone => none
    else => tank.cells.items.size
  }
}
