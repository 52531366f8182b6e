import ./drawings { scene_of, tank_of }

fn plan_for(drawing: Str, seed: Int = 1) -> Plan {
  var rng = random.new(seed)
  var plan = Plan.new(scene_of(drawing), edit rng)
  plan.choose(tank_of(drawing))
  plan
}

test "a tunnel goes around stones" {
  plan = plan_for("@~~ ##= m==")
  expect plan.tunnel == [Spot { x: 2, y: 1 }, Spot { x: 2, y: 2 }, Spot { x: 1, y: 2 }]
  expect plan.entrance == Spot { x: 2, y: 1 } and plan.chamber == 0
}

test "the chamber that's easiest to tunnel to comes first" {
  plan = plan_for("~~~~~@ ====== m===== =====m", each(0..5))
  expect plan.chamber == 1
  expect plan.is_next(Spot { x: 5, y: 3 }) and not plan.is_next(Spot { x: 0, y: 2 })
}

test "a chamber that's walled in by stones is passed over" {
  expect plan_for("@~~ ### =m=").chamber is none
  expect plan_for("@~~~ ##== m#=m").chamber == 1
}

test "a tunnel keeps away from a collapse" {
  drawing = "~~~~~~@~~~~~~ ============= =###########= =###########= ======m======"
  var plan = plan_for(drawing)
  first_way = plan.tunnel.first_where(spot => spot.y == 3) else panic("there's no tunnel")
  plan.distrust(first_way)
  plan.choose(tank_of(drawing))
  expect not plan.tunnel.has(first_way) and not plan.is_next(first_way) and plan.chamber == 0
}
