fn square(left: Int, top: Int, side: Int) -> Rect {
  Rect { left, top, right: left + side, bottom: top + side }
}

fn Layout.placed(self) -> List<Rect> { @labels.map(label => label.place.plate) }

test "a label is centered under its subject, unless there's something to see there" {
  var layout = Layout.new(400, 200, 20), sights = Tally.new(400, 200)
  layout.add("1", [square(100, 100, 10)], [], sights)
  expect layout.labels[0].place == Place {
    plate: Rect { left: 101, top: 114, right: 110, bottom: 125 },
    tip: Spot { x: 105, y: 110 },
  }

  sights.add(square(180, 110, 50))
  layout.add("2", [square(200, 100, 10)], [], sights)
  expect layout.labels[1].place.plate.overlap([square(180, 110, 50), square(200, 100, 10)]) == 0
}

test "a label's line ends on its subject, even if that's hollow" {
  outline = [square(100, 50, 10), square(50, 100, 10), square(150, 100, 10), square(100, 150, 10)]
  for side in Direction.all {
    tip = tip_on(side, outline)
    expect outline.any(part => part.nearest(tip) == tip)
  }
}

test "labels of neighbors keep apart" {
  var layout = Layout.new(400, 200, 20)
  for x in [100, 120, 140] {
    layout.add("1 Nursery", [square(x, 100, 10)], [], Tally.new(400, 200))
  }

  for plate in layout.placed() {
    expect plate.overlap(layout.placed()) == plate.overlap([plate])
  }
}

test "a label steps aside for an actor, and then stays where it is" (x: u8, y: u8) {
  sights = Tally.new(400, 260)
  var layout = Layout.new(400, 260, 20)
  layout.add("1 Nursery", [square(x, y, 10)], [], sights)
  Rect { left, top, .. } = layout.placed()[0]
  actor = square(left - 10, top - 10, 35)
  layout.step_aside([actor], sights)
  moved = layout.placed()
  expect moved[0].overlap([actor]) == 0
  layout.step_aside([], sights)
  expect layout.placed() == moved
}

test "a plate is whole on any stage that's as high as a letter" (x: u8, y: u8) {
  height = each(0, 6, 7, 10, 11, 200)
  var layout = Layout.new(400, height, 20)
  layout.add("9".repeat(26), [square(2 * Int(x), y, 3)], [], Tally.new(400, height))
  expect layout.labels.size == if height < 7 { 0 } else { 1 }
  for Rect { left, top, right, bottom } in layout.placed() {
    expect 0 <= left and right == left + 159 and right <= 400
    expect 0 <= top and bottom == top + min(height, 11) and bottom <= height
  }
}
