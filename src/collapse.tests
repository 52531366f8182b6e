import ./drawings { drawing_of, tank_of }

// An open shaft, and then a passage to the right under a roof of sand.
fn tank_with_passage() -> Tank {
  var tank = tank_of("@~~~ ~=.= ~=.= ~=.= ~===")
  for _ in 0..4 { expect tank.act(:walk(:down)) }
  for _ in 0..3 { expect tank.act(:dig(:right)) and tank.act(:walk(:right)) }
  tank
}

test "a roof gives way when it's due, and only once" {
  var tank = tank_with_passage(), walls = Walls { due: 10, rng: random.new(1) }
  roof = Spot { x: 2, y: 3 }
  expect walls.give_way(edit tank, 9) is none
  expect walls.give_way(edit tank, 10) == roof
  expect drawing_of(tank) == "~~~~ ~=.= ~=.= ~=.= ~~~@"

  tank.pack(roof)
  walls.due = 20
  expect walls.give_way(edit tank, 20) is none and not walls.is_cracking()
}

test "a breach jams once enough has fallen" {
  var tank = tank_with_passage(), walls = Walls { due: 0, rng: random.new(1) }
  roof = walls.give_way(edit tank, 0) else panic("the roof held")
  grain = Slide { from: roof, to: roof.toward(:down) }
  walls.jam(edit tank, [grain])
  expect tank.cells.at(roof) == :sand
  walls.jam(edit tank, [grain; 10])
  expect tank.cells.at(roof) == :packed_sand
}
