// Why the claims of route.cheapest hold.
part of route

spec fn is_reached(costs: Grid<Int>, spot: Spot) -> Bool {
  costs.get(spot) is some(cost) and cost < Int.max_value()
}

// Whether the search last arrived at a spot by a step from `from`.
spec fn comes_from(arrivals: Grid<Direction>, spot: Spot, from: Spot) -> Bool {
  arrivals.get(spot) is some(way) and spot.x == from.x + way.dx and spot.y == from.y + way.dy
}

// Each spot that has been reached, apart from the start, was reached by an allowed step from
// another.
spec fn are_ways_known<T>(
  area: Grid<T>,
  start: Spot,
  costs: Grid<Int>,
  arrivals: Grid<Direction>,
  step_cost: fn(Spot, Spot) -> Size?,
) -> Bool {
  costs.width == area.width
    and costs.height == area.height
    and is_reached(costs, start)
    and every spot: Spot {
      every from: Spot {
        if spot != start and is_reached(costs, spot) and comes_from(arrivals, spot, from) {
          is_reached(costs, from) and step_cost(from, spot) is not none
        }
      }
    }
}
