import ./drawings { tank_of }
import ./grid { Spot }

fn sand(x: Int) -> Fallen {
  Fallen { id: GrainId { drawn_at: Spot { x, y: 1 } }, was_tipped: false, is_from_outside: false }
}

fn spoil(x: Int) -> Fallen {
  Fallen { ..sand(x), was_tipped: true, is_from_outside: true }
}

test "grains that fall close together are one fall, and a later trickle isn't news" {
  tank = tank_of("@ =")
  var damage = Damage.new()
  damage.add_fallen(sand(0), 10)
  damage.add_fallen(sand(1), 10)
  damage.add_fallen(spoil(2), 15)
  expect damage.news(tank, :rest, 22) is none
  expect damage.news(tank, :rest, 23) == :fell_in(3)
  damage.add_fallen(sand(3), 30)
  expect not damage.is_falling()
}

test "a grain that comes in again counts once, but keeps the fall going" {
  tank = tank_of("@ =")
  var damage = Damage.new()
  damage.add_fallen(sand(0), 10)
  damage.add_fallen(sand(0), 15)
  expect damage.news(tank, :rest, 22) is none
  expect damage.news(tank, :rest, 23) == :fell_in(1)
}

fn told(grains: [Fallen]) -> Event? {
  var damage = Damage.new()
  for grain in grains { damage.add_fallen(grain, 0) }
  damage.news(tank_of("@ ="), :rest, lull)
}

test "a fall is only spoil if it starts from outside, and all of it had been tipped" {
  expect told([spoil(0), Fallen { ..spoil(1), is_from_outside: false }]) == :slid_back(2)
  expect told([Fallen { ..spoil(0), is_from_outside: false }, spoil(1)]) == :fell_in(2)
  expect told([Fallen { ..sand(0), is_from_outside: true }]) == :fell_in(1)
  expect told([spoil(0), sand(1), spoil(2)]) == :fell_in(3)
}

test "a grain that's carried out and slides back during its own fall is one grain of sand" {
  expect told([Fallen { ..sand(0), is_from_outside: true }, spoil(0)]) == :fell_in(1)
}

test "repairs aren't done until the last load is outside" {
  var damage = Damage.new(), tank = tank_of("~~ @~ ==")
  expect tank.act(:dig(:down))
  damage.add_cleared()
  expect damage.news(tank, :dig(:down), 1) is none
  expect tank.act(:drop(:right))
  expect damage.news(tank, :drop(:right), 2) == :repaired(1)
  expect damage.news(tank, :rest, 3) is none
}
