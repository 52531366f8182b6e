import ./drawings { den, lagoon, walled }
import ./film
import ./scene
import ./screen { Screen }

fn labels_for(drawn: Scene, size: Str, seed: Int = 1) -> Labels {
  display = Screen.read(size) else panic("a bad size")
  scale = display.scale_for(drawn.cells) else panic("the tank doesn't fit")
  visited = film.rehearse(drawn, seed).visited
  Labels.new(drawn, Story.new(drawn, seed), visited, display.stage(drawn.cells, scale))
}

fn Labels.texts(self) -> List<Text> { @layout.labels.map(label => label.text) }

fn Labels.plates(self) -> List<Rect> { @layout.labels.map(label => label.place.plate) }

// No plate touches another, an animal, or another label's line.
fn Labels.check_clear(self, story: Story) {
  for index, label in @layout.labels {
    Place { plate, tip } = label.place
    var others = @plates()
    _ = others.remove(index)
    expect plate.overlap(others + animal_rects(@stage, story)) == 0

    end = plate.nearest(tip)
    (left, top) = (min(tip.x, end.x) - 1, min(tip.y, end.y) - 1)
    line = Rect { left, top, right: max(tip.x, end.x) + 1, bottom: max(tip.y, end.y) + 1 }
    expect line.overlap(others) == 0
  }
}

// The ring of the latest entry, if it has one.
fn latest_ring(story: Story, stage: Stage) -> Ring? {
  Ring.around(try (try story.entries.last()).event.spot(), stage)
}

test "a chamber's label has its number and any name" {
  expect labels_for(scene.parse(den), "400x225").texts() == ["1", "2 Nursery"]
}

test "the lagoon's labels are beside their chambers, never overlap and never have to move" {
  drawn = scene.parse(lagoon)
  var labels = labels_for(drawn, each("640x360", "1280x720", "1920x1080"))
  expect labels.texts() == ["1 Pantry", "2 Nursery", "3 Living room"]
  at_first = labels.plates()
  for index, plate in at_first {
    two_cells = 2 * labels.stage.scale / labels.stage.zoom
    middles = drawn.chambers[index].map(spot => cell_rect(labels.stage, spot)
      .nearest(Spot { x: plate.left, y: plate.top }))
    expect middles.any(spot => spot.distance(plate.nearest(spot)) <= two_cells)
  }

  var story = Story.new(drawn, 1)
  while story.ending is none {
    story.tick()
    labels.make_way(story, latest_ring(story, labels.stage))
    labels.check_clear(story)
    expect labels.plates() == at_first
  }
}

test "with other seeds, the lagoon's labels still never overlap" {
  (drawn, seed) = (scene.parse(lagoon), each(2..=5))
  var labels = labels_for(drawn, each("640x360", "1280x720", "1920x1080"), seed)
  var story = Story.new(drawn, seed)
  while story.ending is none {
    story.tick()
    labels.make_way(story, latest_ring(story, labels.stage))
    labels.check_clear(story)
  }
}

test "a label that has no quiet place gets out of the shrimp's way" {
  drawn = scene.parse("chamber 1 A very long name\n~~~~~~~~\n~~~@~~~~\n========\n==mmmm==")
  var labels = labels_for(drawn, "400x236"), story = Story.new(drawn, 1)
  var places = Set<Rect>()
  while story.ending is none {
    story.tick()
    labels.make_way(story, none)
    expect labels.plates()[0].overlap([shrimp_rect(labels.stage, story.tank.shrimp)]) == 0
    places.add(labels.plates()[0])
  }

  expect places.size > 1
}

test "in a crowded scene, every chamber still has its label" {
  labels = labels_for(scene.parse(walled()), each("400x200", "800x220", "3840x340"))
  expect labels.texts() == List.filled_by(24, index => "{index + 1}")
}

// The cell under the tip of a label's line.
fn Labels.pointed_at(self, text: Str) -> Spot {
  label = @layout.labels.first_where(label => label.text == text) else panic("no such label")
  Stage { left, top, scale, zoom, .. } = @stage
  Spot { x: (label.place.tip.x * zoom - left) / scale, y: (label.place.tip.y * zoom - top) / scale }
}

test "the lagoon's title points out the animals and the materials, and no labels overlap" {
  drawn = scene.parse(lagoon)
  story = Story.new(drawn, 1)
  labels = labels_for(drawn, each("640x360", "1280x720", "1920x1080"), each(1..=5)).with_key(story)
  expect labels.texts()[3..] == ["sand", "mud", "stone", "shrimp", "lookout"]
  labels.check_clear(story)
  expect labels.pointed_at("shrimp").distance(drawn.start) <= 1
  expect labels.pointed_at("lookout").distance(drawn.start.offset(1, -2)) <= 2
  for material in Material.all {
    expect drawn.cells.at(labels.pointed_at(material.name)).material == material
  }
}

test "the title only points out the materials that the scene has" {
  (ground, names) =
    each(("~~~", ""), ("=m=", "mud"), ("#s#", "sand stone"), (".=#", "sand mud stone"))
  drawn = scene.parse("~@~\n{ground}")
  labels = labels_for(drawn, "400x200").with_key(Story.new(drawn, 1))
  expect labels.texts()[drawn.chambers.size..].join(" ") == "{names} shrimp lookout".trim()
  for name in names.words() {
    expect drawn.cells.at(labels.pointed_at(name)).material == Material.from_name(name)
  }
}

test "no label hides the only stone, though it's just under the shrimp" {
  drawn = scene.parse(den)
  story = Story.new(drawn, 1)
  labels = labels_for(drawn, each("400x225", "480x200", "800x400", "1920x1080")).with_key(story)
  labels.check_clear(story)
  expect labels.pointed_at("stone") == Spot { x: 13, y: 7 }
  expect cell_rect(labels.stage, Spot { x: 13, y: 7 }).overlap(labels.plates()) == 0
}
