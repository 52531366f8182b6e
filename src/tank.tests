import ./drawings { drawing_of, tank_of }

test "digging packs the walls, and the load is dropped outside" {
  var tank = tank_of("~@~~ .=.. ....")
  expect tank.act(:dig(:down))
  expect drawing_of(tank) == "~@~~ :~:. :::." and tank.load == [:mud_pellet]
  expect not tank.act(:drop(:down))
  expect tank.act(:drop(:right))
  expect drawing_of(tank) == "~@o~ :~:. :::." and tank.load.is_empty()
}

test "wriggling leaves the grain behind" {
  var tank = tank_of("@ . =")
  expect tank.act(:wriggle(:down))
  expect drawing_of(tank) == ". @ =" and not tank.is_outside(tank.shrimp)
}

test "stones and glass stop the shrimp" {
  var tank = tank_of("@ #")
  direction = each(Direction.all)
  expect not tank.act(
    each(Move.walk(direction), :dig(direction), :drop(direction), :wriggle(direction))
  )
}

test "the shrimp can't walk through sand" {
  var tank = tank_of("@ .")
  expect not tank.act(:walk(:down))
}
