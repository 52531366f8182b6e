import random
import ./drawings { scene_of, tank_of }

test "a heap's inner slope leads to the burrow, and its outer slope doesn't" {
  drawing = "@~~~~~ ~~~~~~ ~~~.~~ ~~...~ =m===="
  var rng = random.new(1)
  (tank, plan) = (tank_of(drawing), Plan.new(scene_of(drawing), edit rng))
  tips = tank.cells.spots().filter(spot => is_tip(tank, spot))
  safe = tips.filter(spot => not could_roll_into_burrow(tank, plan, spot))
  expect tips.size == 6
  expect safe == [Spot { x: 4, y: 2 }, Spot { x: 5, y: 3 }]
}

test "a refilled chamber catches what's on a loose slope above it, but not what's behind a stone" {
  drawing = "@~~~~~ ~~.~#~ ~..~#~ ===m=="
  var rng = random.new(1)
  var plan = Plan.new(scene_of(drawing), edit rng)
  tank = tank_of(drawing)
  expect slump_zone(tank, plan).is_empty()

  plan.mark_refilled(0)
  caught = slump_zone(tank, plan)
  rows = tank.cells.spots().map(spot => if caught.has(spot) { "x" } else { "-" }).chunks(6)
  expect rows.map(row => row.join("")).join(" ") == "xxxxx- -xxx-- --xx-- ---x--"
}

test "haste lifts the rule on rolling, and a lack of room lifts the rule on slumping" {
  drawing = "@~~~~~ ~~~~~~ ~~.... ~..... m====="
  var rng = random.new(1)
  var plan = Plan.new(scene_of(drawing), edit rng)
  plan.mark_refilled(0)
  (tank, is_hasty) = (tank_of(drawing), each(false, true))
  [first, last] = cares_to_try(tank, plan, is_hasty)

  // A grain on the slope rolls into the chamber. One on the top stays, unless the bank slumps.
  (slope, top) = (Spot { x: 1, y: 2 }, Spot { x: 3, y: 1 })
  expect not first.allows(tank, plan, slope) and not first.allows(tank, plan, top)
  expect last.allows(tank, plan, slope) == is_hasty and last.allows(tank, plan, top)
}

test "nothing is tipped in the top row" { expect not is_tip(tank_of("@~ =="), Spot { x: 1, y: 0 }) }
