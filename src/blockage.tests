import ./drawings { tank_of }

const corner = Spot { x: 0, y: 2 }

test "an open way has no blockage, however long it is" {
  expect find(tank_of("@~~~~~ =====~ ~~~~~~"), [corner]) == []
}

test "a blockage is as thin as it can be" {
  expect find(tank_of("@~~~ ==== ===~ ~~~~"), [Spot { x: 0, y: 3 }]) == [Spot { x: 3, y: 1 }]
}

test "stones can't be cleared" { expect find(tank_of("@~ ## ~~"), [corner]) is none }
