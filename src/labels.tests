import ./drawings { den, walled }
import ./film
import ./scene
import ./screen { Screen }

const lagoon: [u8] = embed "../scenes/lagoon.txt"

fn labels_for(drawn: Scene, size: Str, seed: Int = 1) -> Labels {
  display = Screen.read(size) else panic("a bad size")
  scale = display.scale_for(drawn.cells) else panic("the tank doesn't fit")
  Labels.new(drawn, film.rehearse(drawn, seed).visited, display.stage(drawn.cells, scale))
}

fn Labels.texts(self) -> List<Text> { @layout.labels.map(label => label.text) }

fn Labels.plates(self) -> List<Rect> { @layout.labels.map(label => label.place.plate) }

// No plate touches another, an animal, or another label's line.
fn Labels.check_clear(self, story: Story) {
  for index, label in @layout.labels {
    Place { plate, tip } = label.place
    var others = @plates()
    _ = others.remove(index)
    expect plate.overlap(others + animal_rects(@stage, story)) == 0

    end = plate.nearest(tip)
    (left, top) = (min(tip.x, end.x) - 1, min(tip.y, end.y) - 1)
    line = Rect { left, top, right: max(tip.x, end.x) + 1, bottom: max(tip.y, end.y) + 1 }
    expect line.overlap(others) == 0
  }
}

// The ring of the latest entry, if it has one.
fn latest_ring(story: Story, stage: Stage) -> Ring? {
  Ring.around(try (try story.entries.last()).event.spot(), stage)
}

test "a chamber's label has its number and any name" {
  expect labels_for(scene.parse(den), "400x225").texts() == ["1", "2 Nursery"]
}

test "the lagoon's labels are beside their chambers, never overlap and never have to move" {
  drawn = scene.parse(lagoon.utf8_lossy())
  var labels = labels_for(drawn, each("640x360", "1280x720", "1920x1080"))
  expect labels.texts() == ["1 Pantry", "2 Nursery", "3 Living room"]
  at_first = labels.plates()
  for index, plate in at_first {
    two_cells = 2 * labels.stage.scale / labels.stage.zoom
    middles = drawn.chambers[index].map(spot => cell_rect(labels.stage, spot)
      .nearest(Spot { x: plate.left, y: plate.top }))
    expect middles.any(spot => spot.distance(plate.nearest(spot)) <= two_cells)
  }

  var story = Story.new(drawn, 1)
  while story.ending is none {
    story.tick()
    labels.make_way(story, latest_ring(story, labels.stage))
    labels.check_clear(story)
    expect labels.plates() == at_first
  }
}

test "with other seeds, the lagoon's labels still never overlap" {
  (drawn, seed) = (scene.parse(lagoon.utf8_lossy()), each(2..=5))
  var labels = labels_for(drawn, each("640x360", "1280x720", "1920x1080"), seed)
  var story = Story.new(drawn, seed)
  while story.ending is none {
    story.tick()
    labels.make_way(story, latest_ring(story, labels.stage))
    labels.check_clear(story)
  }
}

test "a label that has no quiet place gets out of the shrimp's way" {
  drawn = scene.parse("chamber 1 A very long name\n~~~~~~~~\n~~~@~~~~\n========\n==mmmm==")
  var labels = labels_for(drawn, "400x236"), story = Story.new(drawn, 1)
  var places = Set<Rect>()
  while story.ending is none {
    story.tick()
    labels.make_way(story, none)
    expect labels.plates()[0].overlap([shrimp_rect(labels.stage, story.tank.shrimp)]) == 0
    places.add(labels.plates()[0])
  }

  expect places.size > 1
}

test "in a crowded scene, every chamber still has its label" {
  labels = labels_for(scene.parse(walled()), each("400x200", "800x220", "3840x340"))
  expect labels.texts() == List.filled_by(24, index => "{index + 1}")
}
