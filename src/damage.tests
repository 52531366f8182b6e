import ./drawings { tank_of }
import ./grid { Spot }

fn grain(x: Int) -> GrainId { GrainId { drawn_at: Spot { x, y: 1 } } }

test "grains that fall close together are one fall, and a later trickle isn't news" {
  tank = tank_of("@ =")
  var damage = Damage.new()
  damage.add_fallen(grain(0), false, 10)
  damage.add_fallen(grain(1), false, 10)
  damage.add_fallen(grain(2), true, 15)
  expect damage.news(tank, :rest, 22) is none
  expect damage.news(tank, :rest, 23) == :fell_in(3)
  damage.add_fallen(grain(3), false, 30)
  expect not damage.is_falling()
}

test "a grain that comes in again counts once, but keeps the fall going" {
  tank = tank_of("@ =")
  var damage = Damage.new()
  damage.add_fallen(grain(0), false, 10)
  damage.add_fallen(grain(0), false, 15)
  expect damage.news(tank, :rest, 22) is none
  expect damage.news(tank, :rest, 23) == :fell_in(1)
}

test "repairs aren't done until the last load is outside" {
  var damage = Damage.new(), tank = tank_of("~~ @~ ==")
  expect tank.act(:dig(:down))
  damage.add_cleared()
  expect damage.news(tank, :dig(:down), 1) is none
  expect tank.act(:drop(:right))
  expect damage.news(tank, :drop(:right), 2) == :repaired(1)
  expect damage.news(tank, :rest, 3) is none
}
