import random
import ./drawings { drawing_of, tank_of }

test "digging packs the walls, and the load is dropped outside" {
  var tank = tank_of("~@~~ .=.. ....")
  expect tank.act(:dig(:down))
  expect drawing_of(tank) == "~@~~ :~:. :::." and tank.load == [:mud_pellet]
  expect not tank.act(:drop(:down))
  expect tank.act(:drop(:right))
  expect drawing_of(tank) == "~@o~ :~:. :::." and tank.load.is_empty()
}

test "a fourth grain is refused until one has been put down" {
  var tank = tank_of("~~~ ~@~ === === ===")
  expect tank.act(:dig(:down)) and tank.act(:walk(:down))
  expect tank.act(:dig(:left)) and tank.act(:dig(:right))
  expect not tank.act(:dig(:down))
  expect tank.act(:drop(:up)) and tank.act(:dig(:down))
}

test "wriggling leaves the grain behind" {
  var tank = tank_of("@ . =")
  expect tank.act(:wriggle(:down))
  expect drawing_of(tank) == ". @ =" and not tank.is_outside(tank.shrimp)
}

test "stones and glass stop the shrimp" {
  var tank = tank_of("@ #")
  direction = each(Direction.all)
  expect not tank.act(
    each(Move.walk(direction), :dig(direction), :drop(direction), :wriggle(direction))
  )
}

test "the shrimp can't walk through sand" {
  var tank = tank_of("@ .")
  expect not tank.act(:walk(:down))
}

test "during a warning the shrimp may go in, but not out" {
  var tank = tank_of("~ @ = =")
  tank.set_warning(true)
  expect tank.act(:wriggle(:down)) and tank.is_hidden()
  expect not tank.act(:wriggle(:up))
  expect tank.act(:dig(:up)) and not tank.act(:walk(:up))
  tank.set_warning(false)
  expect tank.act(:walk(:up)) and not tank.is_hidden()
}

fn Tank.settle(edit self, seed: Int = 1) {
  var rng = random.new(seed)
  while not @slide(edit rng).is_empty() {}
}

fn settled(drawing: Str) -> Text {
  var tank = tank_of(drawing)
  tank.settle()
  drawing_of(tank)
}

// A column slumps into a heap.
expect settled("@~~~~ ~~.~~ ~~.~~ ~~.~~ ~~.~~") == "@~~~~ ~~~~~ ~~~~~ ~~.~~ ~...~"

// Mud and stones stay where they're drawn.
expect settled("@~~ ~=# ~~~") == "@~~ ~=# ~~~"

// Sand doesn't leak through a corner.
expect settled("@~ .= =~") == "@~ .= =~"

test "a grain falls one cell at a time, and the seabed sinks with it" {
  var tank = tank_of("@~~ =.= =~= =~="), rng = random.new(1)
  hollow = Spot { x: 1, y: 1 }
  expect not tank.is_outside(hollow)
  expect tank.slide(edit rng) == [Slide { from: hollow, to: hollow.toward(:down) }]
  expect tank.is_outside(hollow)
}

test "a packed wall holds until it's unpacked" {
  var tank = tank_of("@~ .. ..")
  expect tank.act(:dig(:down)) and tank.act(:walk(:down)) and tank.act(:dig(:down))
  expect tank.act(:walk(:up))
  tank.settle()
  expect drawing_of(tank) == "@~ ~: ~:"
  tank.unpack(Spot { x: 1, y: 1 })
  tank.settle()
  expect drawing_of(tank) == "@~ ~~ .:"
}

test "the top of a shaft becomes outside when its wall slides away" {
  var tank = tank_of("@~ .. .. .=")
  for _ in 0..2 { expect tank.act(:dig(:down)) and tank.act(:walk(:down)) }
  expect tank.act(:dig(:down)) and tank.act(:walk(:down))
  tank.unpack(Spot { x: 1, y: 1 })
  tank.settle()
  expect drawing_of(tank) == "~~ ~~ .: @="
  expect tank.is_outside(Spot { x: 0, y: 1 }) and tank.is_debris(Spot { x: 0, y: 2 })
}

test "once the sand is at rest, every loose grain has something under it" (
  items: [Cell; 30],
  seed: u8,
) {
  var cells = Grid { width: 5, height: 6, items: copy items[..] }
  start = Spot { x: 2, y: 2 }
  cells.set(start, :water)
  var tank = Tank.new(cells, start)
  tank.settle(seed)
  for spot in cells.spots() {
    below = spot.toward(:down)
    if tank.cells.at(spot).is_loose { expect below == start or tank.cells.get(below) != :water }
  }
}
