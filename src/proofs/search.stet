// Why the claims of route.cheapest hold.
part of route

spec fn is_reached(costs: Grid<Int>, spot: Spot) -> Bool {
  costs.get(spot) is some(cost) and cost < Int.max_value()
}

// Whether the search last arrived at a spot by a step from `from`.
spec fn comes_from(arrivals: Grid<Direction>, spot: Spot, from: Spot) -> Bool {
  arrivals.get(spot) is some(way) and spot.x == from.x + way.dx and spot.y == from.y + way.dy
}

// Each spot that has been reached, apart from the start, was reached by an allowed step from
// another.
spec fn are_ways_known<T>(
  area: Grid<T>,
  start: Spot,
  costs: Grid<Int>,
  arrivals: Grid<Direction>,
  step_cost: fn(Spot, Spot) -> Size?,
) -> Bool {
  costs.width == area.width
    and costs.height == area.height
    and is_reached(costs, start)
    and every spot: Spot {
      every from: Spot {
        if spot != start and is_reached(costs, spot) and comes_from(arrivals, spot, from) {
          step_cost(from, spot) is not none
        }
      }
    }
}

// No spot that's done is a goal, and each allowed step from one leads to a spot that has been
// reached.
spec fn is_explored<T>(
  area: Grid<T>,
  done: SpecSet<Spot>,
  costs: Grid<Int>,
  step_cost: fn(Spot, Spot) -> Size?,
  goal_cost: fn(Spot) -> Size?,
) -> Bool {
  (every spot: Spot {
    if done.has(spot) { goal_cost(spot) is none }
  })
    and every from: Spot {
      every to: Spot {
        if done.has(from) and area.has(to) and to.is_beside(from) {
          is_reached(costs, to) or step_cost(from, to) is none
        }
      }
    }
}

spec fn is_tried(
  costs: Grid<Int>,
  from: Spot,
  way: Direction,
  step_cost: fn(Spot, Spot) -> Size?,
) -> Bool {
  every to: Spot {
    if costs.has(to) and to.x == from.x + way.dx and to.y == from.y + way.dy {
      is_reached(costs, to) or step_cost(from, to) is none
    }
  }
}

// Each spot that has been reached and isn't done is waiting, at its present cost.
spec fn are_rest_pending(done: SpecSet<Spot>, costs: Grid<Int>, pending: [Visit]) -> Bool {
  every spot: Spot {
    if is_reached(costs, spot) and not done.has(spot) {
      pending.any(visit => visit.spot == spot and costs.get(spot) == visit.cost)
    }
  }
}

// Each step back from a spot that has been reached is to a cheaper one, so they end at the start.
spec fn lead_back(costs: Grid<Int>, arrivals: Grid<Direction>, start: Spot) -> Bool {
  (every cost in costs.items { cost >= 0 }) and every spot: Spot {
    every from: Spot {
      if spot != start and is_reached(costs, spot) and comes_from(arrivals, spot, from) {
        costs.get(from) is some(cost) and cost < costs.at(spot)
      }
    }
  }
}

// A spot may wait more than once, but never at less than its present cost.
spec fn are_priced(costs: Grid<Int>, pending: [Visit]) -> Bool {
  every visit in pending { costs.get(visit.spot) is some(cost) and cost <= visit.cost }
}

// The start is the first spot that's tried as a goal, so any other has to beat it.
spec fn is_best_so_far(best: Visit?, start: Spot, goal_cost: fn(Spot) -> Size?) -> Bool {
  goal = best else return goal_cost(start) is none
  goal_cost(goal.spot) is some(extra)
    and extra <= goal.cost
    and if goal_cost(start) is some(staying) {
      goal.cost < staying or (goal.spot == start and goal.cost == staying)
    }
}
