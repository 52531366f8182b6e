type Cost = Int where 0 <= it <= 9

// Tries every pair of spots, again and again, until the costs can't fall any more.
fn slow_least_cost(steps: Grid<Cost?>, goals: Grid<Cost?>, start: Spot) -> Int? {
  var costs = Map.of_pairs([(start, 0)])
  for _ in steps.items {
    for from in steps.spots() {
      for to in steps.spots().filter(spot => spot.distance(from) == 1) {
        cost = (costs.get(from) else continue) + (steps.at(to) else continue)
        costs[to] = min(cost, costs.get(to) else cost)
      }
    }
  }

  costs.filter_map((spot, cost) => cost + try goals.at(spot)).min()
}

test "the route is as cheap as a slow search's" (steps: [Cost?; 12], goals: [Cost?; 12]) {
  area = Grid { width: 4, height: 3, items: copy steps[..] }
  goal_costs = Grid { width: 4, height: 3, items: copy goals[..] }
  start = Spot { x: 1, y: 1 }
  least = slow_least_cost(area, goal_costs, start)
  found = cheapest(area, start, (_, to) => try area.at(to), spot => try goal_costs.at(spot))
  spots = found else {
    expect least is none
    return
  }

  var here = start, total = 0
  for spot in spots {
    expect spot.distance(here) == 1
    total += area.at(spot) else panic("the step isn't allowed")
    here = spot
  }

  expect least == total + (goal_costs.at(here) else panic("it doesn't end at a goal"))
}
