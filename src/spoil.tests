import random
import ./drawings { scene_of, tank_of }

test "a heap's inner slope leads to the burrow, and its outer slope doesn't" {
  drawing = "@~~~~~ ~~~~~~ ~~~.~~ ~~...~ =m===="
  var rng = random.new(1)
  (tank, plan) = (tank_of(drawing), Plan.new(scene_of(drawing), edit rng))
  tips = tank.cells.spots().filter(spot => is_tip(tank, spot))
  safe = tips.filter(spot => not could_roll_in(tank, plan, spot))
  expect tips.size == 6
  expect safe == [Spot { x: 4, y: 2 }, Spot { x: 5, y: 3 }]
}

test "nothing is tipped in the top row" { expect not is_tip(tank_of("@~ =="), Spot { x: 1, y: 0 }) }
