// Finds the cheapest way across a grid, by Dijkstra's algorithm.
part proofs/search

import ./grid { Direction, Grid, Spot }

type Visit { cost: Size, spot: Spot }

fn is_cheaper(a: Visit, b: Visit) -> Bool { a.cost < b.cost }

// Returns the spots to step on, without `start`, or none if no goal can be reached.
// `step_cost` is none for a step that isn't allowed, and `goal_cost` is none for a spot that's no
// goal. The route has the least sum of both, so a better goal can be worth a longer walk.
// That it ends is proved for this program's steps, each of which costs something.
pub fn cheapest<T>(
  area: Grid<T>,
  start: Spot,
  step_cost: fn(Spot, Spot) -> Size?,
  goal_cost: fn(Spot) -> Size?,
) -> List<Spot>? {
  claim if result is some(spots) { is_route(area, start, spots, step_cost) }
  claim if result is some(spots) { goal_cost(spots.last() else start) is not none }

  // It only leaves the start for a better goal.
  claim if result?.last() is some(end) and goal_cost(start) is some(staying) {
    goal_cost(end) is some(extra) and extra < staying
  }

  // It only gives up if the start is shut in a region that has no goal.
  claim if result is none {
    any region: SpecSet<Spot> { is_dead_end(area, start, region, step_cost, goal_cost) }
  }

  var costs = Grid.filled(area.width, area.height, Int.max_value())
  var arrivals = Grid.filled(area.width, area.height, Direction.down)
  var pending = Heap<Visit>(), best: Visit? = none
  costs.set(start, 0)
  pending.push(Visit { cost: 0, spot: start }, is_cheaper)
  spec var done = SpecSet<Spot>()
  while pending.pop(is_cheaper) is some(visit) {
    decreases (costs.items.sum(), pending.size)
    invariant are_ways_known(area, start, costs, arrivals, step_cost)
      and lead_back(costs, arrivals, start)
    invariant are_priced(costs, pending.items())
    invariant if best is some(goal) { is_reached(costs, goal.spot) }
    invariant is_best_so_far(best, start, goal_cost)
      or (best is none
        and pending.items() == [Visit { cost: 0, spot: start }]
        and costs.get(start) == 0)

    invariant if best is none { is_explored(area, done, costs, step_cost, goal_cost) }
    invariant if best is none { are_rest_pending(done, costs, pending.items()) }

    best_cost = best?.cost else Int.max_value()
    if visit.cost >= best_cost { break }
    if visit.cost > costs.at(visit.spot) { continue }
    if goal_cost(visit.spot) is some(extra) and visit.cost + extra < best_cost {
      best = Visit { cost: visit.cost + extra, spot: visit.spot }
    }

    spec (total, waiting) = (costs.items.sum(), pending.size)
    for tried, direction in Direction.all {
      invariant costs.items.sum() < total
        or (costs.items.sum() == total and pending.size == waiting)
      invariant are_ways_known(area, start, costs, arrivals, step_cost)
        and lead_back(costs, arrivals, start)
      invariant are_priced(costs, pending.items())
      invariant costs.get(visit.spot) == visit.cost
      invariant if best is some(goal) { is_reached(costs, goal.spot) }
      invariant if best is none { is_explored(area, done, costs, step_cost, goal_cost) }
      invariant if best is none {
        are_rest_pending(done.with_key(visit.spot), costs, pending.items())
      }

      invariant every way in Direction.all[..tried] { is_tried(costs, visit.spot, way, step_cost) }

      next = visit.spot.toward(direction)
      if not area.has(next) { continue }
      cost = visit.cost + (step_cost(visit.spot, next) else continue)
      if cost < costs.at(next) {
        costs.set(next, cost)
        arrivals.set(next, direction)
        pending.push(Visit { cost, spot: next }, is_cheaper)
      }
    }

    spec done = done.with_key(visit.spot)
  }

  prove if best is none { is_dead_end(area, start, done, step_cost, goal_cost) }
  trace_back(arrivals, start, try best?.spot, proof_only(costs))
}

// Each spot is in the area, and is one allowed step from the spot before it.
pub spec fn is_route<T>(
  area: Grid<T>,
  start: Spot,
  spots: [Spot],
  step_cost: fn(Spot, Spot) -> Size?,
) -> Bool {
  every i, spot in spots {
    from = if i == 0 { start } else { spots[i - 1] }
    area.has(spot) and spot.is_beside(from) and step_cost(from, spot) is not none
  }
}

// The region has the start and no goal, and no step out of it is allowed.
pub spec fn is_dead_end<T>(
  area: Grid<T>,
  start: Spot,
  region: SpecSet<Spot>,
  step_cost: fn(Spot, Spot) -> Size?,
  goal_cost: fn(Spot) -> Size?,
) -> Bool {
  region.has(start)
    and (every spot: Spot {
      if region.has(spot) and area.has(spot) { goal_cost(spot) is none }
    })
    and every from: Spot {
      every to: Spot {
        if region.has(from) and area.has(to) and to.is_beside(from) {
          region.has(to) or step_cost(from, to) is none
        }
      }
    }
}

fn trace_back(
  arrivals: Grid<Direction>,
  start: Spot,
  goal: Spot,
  costs: ProofOnly<Grid<Int>>,
) -> List<Spot> {
  proved require lead_back(costs, arrivals, start) and is_reached(costs, goal)
  claim every spot in result { is_reached(costs, spot) }
  claim (result.last() else start) == goal
  claim every i, spot in result {
    spot != start and comes_from(arrivals, spot, if i == 0 { start } else { result[i - 1] })
  }

  var spots = List<Spot>(), spot = goal
  while spot != start {
    decreases costs.get(spot) else 0
    invariant is_reached(costs, spot) and every later in spots { is_reached(costs, later) }
    invariant (spots.first() else spot) == goal
    invariant every i, later in spots {
      later != start and comes_from(arrivals, later, spots.get(i + 1) else spot)
    }

    spots.push(spot)
    arrival = arrivals.at(spot)
    spot = spot.offset(-arrival.dx, -arrival.dy)
  }

  spots.reversed()
}
