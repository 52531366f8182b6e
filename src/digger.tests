import ./drawings { drawing_of, scene_of, tank_of }

// Lets the digger work on one chamber until it's idle. No sand slides.
fn work(drawing: Str) -> Tank {
  var rng = random.new(1), tank = tank_of(drawing)
  var plan = Plan.new(scene_of(drawing), edit rng), digger = Digger.new(rng)
  plan.choose(tank)
  while not digger.is_idle {
    expect tank.act(digger.next_move(tank, plan))
    expect tank.load.size <= full_load
  }

  tank
}

test "it digs a chamber, carries the mud out and goes home" {
  tank = work("@~~~~~~~ ~~~~~~~~ =####### =####### mmm#####")
  expect drawing_of(tank).ends_with(" ~####### ~####### ~@~#####")
  expect tank.load.is_empty() and drawing_of(tank).count("o") == 5
}

test "it keeps its load if there's nowhere to put it" {
  expect drawing_of(work("@ = m m m")) == "~ ~ @ ~ ="
}
