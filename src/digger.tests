import ./drawings { drawing_of, scene_of, tank_of }

// Lets the digger work on one chamber until it's idle. No sand slides.
fn work(drawing: Str) -> Tank {
  var rng = random.new(1), tank = tank_of(drawing)
  var plan = Plan.new(scene_of(drawing), edit rng), digger = Digger.new(rng)
  plan.choose(tank)
  while not digger.is_idle {
    expect tank.act(digger.next_move(tank, plan))
    expect tank.load.size <= full_load
  }

  tank
}

test "it digs a chamber, carries the mud out and goes home" {
  tank = work("@~~~~~~~ ~~~~~~~~ =####### =####### mmm#####")
  expect drawing_of(tank).ends_with(" ~####### ~####### ~@~#####")
  expect tank.load.is_empty() and drawing_of(tank).count("o") == 5
}

test "it keeps its load if there's nowhere to put it" {
  expect drawing_of(work("@ = m m m")) == "~ ~ @ ~ ="
}

// The shrimp is at the bottom left, with a load. The passage to its right leads out.
fn moves_to_unload(drawing: Str) -> List<Move> {
  var rng = random.new(1), drawn = scene_of(drawing)
  var tank = Tank.new(drawn.cells, Spot { x: 0, y: 3 })
  var plan = Plan.new(drawn, edit rng), digger = Digger.new(rng), moves = List<Move>()
  expect tank.act(:dig(:down))
  while not tank.load.is_empty() {
    move = digger.next_move(tank, plan)
    expect tank.act(move)
    moves.push(move)
  }

  moves
}

test "it walks a long way around, and only wriggles if it's shut in" {
  (sea, floor) = ("@~~~~~~~~~~~ ~~~~~~~~~~~~", "~~~~~~~~~~~~ =###########")
  expect not moves_to_unload("{sea} =##########~ {floor}").any(move => move is :wriggle(_))
  expect moves_to_unload("{sea} =########### {floor}")[0] == :wriggle(:up)
}
