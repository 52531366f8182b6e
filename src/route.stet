// Finds the cheapest way across a grid, by Dijkstra's algorithm.
import ./grid { Direction, Grid, Spot }

type Visit { cost: Int, spot: Spot }

fn is_cheaper(a: Visit, b: Visit) -> Bool { a.cost < b.cost }

// Returns the spots to step on, without `start`, or none if no goal can be reached.
// `step_cost` is none for a step that isn't allowed, and `goal_cost` is none for a spot that's no
// goal. The route has the least sum of both, so a better goal can be worth a longer walk.
pub fn cheapest<T>(
  area: Grid<T>,
  start: Spot,
  step_cost: fn(Spot, Spot) -> Size?,
  goal_cost: fn(Spot) -> Size?,
) -> List<Spot>? {
  var costs = Grid.filled(area.width, area.height, Int.max_value())
  var arrivals = Grid.filled(area.width, area.height, Direction.down)
  var pending = Heap<Visit>(), best: Visit? = none
  costs.set(start, 0)
  pending.push(Visit { cost: 0, spot: start }, is_cheaper)
  while pending.pop(is_cheaper) is some(visit) {
    best_cost = best?.cost else Int.max_value()
    if visit.cost >= best_cost { break }
    if visit.cost > costs.at(visit.spot) { continue }
    if goal_cost(visit.spot) is some(extra) and visit.cost + extra < best_cost {
      best = Visit { cost: visit.cost + extra, spot: visit.spot }
    }

    for direction in Direction.all {
      next = visit.spot.toward(direction)
      if not area.has(next) { continue }
      cost = visit.cost + (step_cost(visit.spot, next) else continue)
      if cost < costs.at(next) {
        costs.set(next, cost)
        arrivals.set(next, direction)
        pending.push(Visit { cost, spot: next }, is_cheaper)
      }
    }
  }

  trace_back(arrivals, start, try best?.spot)
}

fn trace_back(arrivals: Grid<Direction>, start: Spot, goal: Spot) -> List<Spot> {
  var spots = List<Spot>(), spot = goal
  while spot != start {
    spots.push(spot)
    arrival = arrivals.at(spot)
    spot = spot.offset(-arrival.dx, -arrival.dy)
  }

  spots.reversed()
}
