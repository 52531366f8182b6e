import random
import shading { Rgb }
import ./drawings { scene_of }
import ./frames { Frame, brightness }
import ./lookout { Predator }
import ./scene { Scene }

const drawing =
  "~~~~~~~~~~ ~~~~~~~~~~ ~~~~~~~~~~ ~~~~~~~~~~ ~~~~~~~~~~ ~~~@~~~~~~ ========== ===mm====="

fn color_at(canvas: Canvas, point: Vec2) -> Rgb {
  (x, y) = ((point.x * canvas.scale).to_int_clamped(), (point.y * canvas.scale).to_int_clamped())
  canvas.pixels[y * canvas.width + x]
}

test "every frame shows the shrimp where it is" {
  var story = Story.new(scene_of(drawing), 1), camera = Camera.new(10, story.tank)
  while story.ending is none {
    story.tick()
    camera.follow(story)
    body = color_at(camera.shoot(story), middle(story.tank.shrimp))
    expect body.r > 0.9 and body.b < 0.3
  }
}

test "a predator comes in from its own side" {
  var drawn = scene_of(drawing)
  is_from_left = each(true, false)
  drawn.visits.push(Visit { predator: :grouper, arrives: 0, stays: 10, is_from_left })
  var story = Story.new(drawn, 1), camera = Camera.new(10, story.tank)
  for _ in 0..3 { story.tick() }
  canvas = camera.shoot(story)
  (left, right) = (color_at(canvas, vec2(1.5, 2.0)), color_at(canvas, vec2(8.5, 2.0)))
  expect (left.r > left.b) == is_from_left and (right.r > right.b) != is_from_left
}

test "two predators that pass together are each drawn as their own kind" {
  var drawn = scene_of(drawing)
  (first, second) = (each(Predator.all), each(Predator.all))
  drawn.visits.push(Visit { predator: first, arrives: 0, stays: 10, is_from_left: true })
  drawn.visits.push(Visit { predator: second, arrives: 0, stays: 10, is_from_left: false })
  var story = Story.new(drawn, 1), camera = Camera.new(16, story.tank)
  for _ in 0..3 { story.tick() }
  expect Set.of(Frame.from_ppm(camera.shoot(story).to_ppm(), 16).predators())
    == Set.of([first, second])
}

test "the alarm mark comes and goes in the same second as the warning" {
  var drawn = scene_of(drawing)
  drawn.visits.push(Visit { predator: :shark, arrives: 0, stays: 2, is_from_left: true })
  drawn.visits.push(Visit { predator: :grouper, arrives: 24, stays: 5, is_from_left: true })
  drawn.visits.push(Visit { predator: :shark, arrives: 25, stays: 1, is_from_left: false })
  var story = Story.new(drawn, 1), camera = Camera.new(8, story.tank)
  for time in 0..33 {
    frame = Frame.from_ppm(camera.shoot(story).to_ppm(), 8)
    expect frame.has_alarm_mark() == (time is 1..=2 | 4..=29)
    story.tick()
  }
}

// Five to eight rows of water over mud, with rocks of any height. The shrimp starts at any depth,
// above a chamber or with nothing to dig, and is warned twice.
fn rocky_scene(seed: Int) -> Scene {
  var rng = random.new(seed)
  (width, water) = (6 + rng.below(5), 5 + rng.below(4))
  start = Spot { x: rng.below(width), y: rng.below(water) }
  var symbols = Grid.filled<Text>(width, water + 2, "~")
  for x in 0..width {
    rock = if x != start.x and rng.chance(0.4) { rng.below(water) } else { 0 }
    for y in water - rock..water + 2 {
      symbols.set(Spot { x, y }, if y < water { "#" } else { "=" })
    }
  }

  symbols.set(start, "@")
  if rng.chance(0.7) { symbols.set(Spot { x: start.x, y: water + 1 }, "m") }
  var drawn = scene_of(symbols.items.chunks(width).map(row => row.join("")).join(" "))
  for arrives in [20 + rng.below(10), 55] {
    drawn.visits.push(Visit { predator: :shark, arrives, stays: 2, is_from_left: true })
  }

  drawn
}

test "in deep water, the lookout is never cut off, and its mark is whole throughout a warning" {
  set_time_limit(120s)
  seed = each(0..40)
  var story = Story.new(rocky_scene(seed), seed), camera = Camera.new(10, story.tank)
  while story.ending is none {
    frame = Frame.from_ppm(camera.shoot(story).to_ppm(), 10)
    is_warned = story.tank.is_warned
    expect (frame.has_alarm_mark(), frame.has_whole_alarm_mark()) == (is_warned, is_warned)

    // Alone on black, the lookout leaves the top row of pixels untouched.
    var canvas = Canvas(frame.size().0, frame.size().1, 10.0)
    Perch.of(story).paint(edit canvas, :behind_shrimp, camera.beat())
    expect brightness(canvas) > 100.0
    expect canvas.pixels[..canvas.width].all(pixel => pixel.r == 0.0)
    camera.play_until(edit story, story.time + 1)
  }
}

// Where the lookout and a shark are in each second, with nothing to dig.
fn idle_poses(water: Size, shrimp_row: Size) -> List<(Pose, Pose)> {
  rows = List.filled_by(water, y => if y == shrimp_row { "~~@~~~~~" } else { "~~~~~~~~" })
  var drawn = scene_of("{rows.join(" ")} ======== ========")
  shark = Visit { predator: :shark, arrives: 25, stays: 10, is_from_left: true }
  drawn.visits.push(shark)
  var story = Story.new(drawn, 1), poses = List<(Pose, Pose)>()
  for _ in 0..40 {
    poses.push((Perch.of(story).pose(), predator_pose(story, shark)))
    story.tick()
  }

  poses
}

test "with no entrance, the animals go by the seabed in deep water, and by the @ in shallow" {
  water = each(1..=9)
  row = each(0..water)
  usual_water = if water >= 5 { water } else { row + 1 }
  expect idle_poses(water, row) == idle_poses(usual_water, usual_water - 1)
}

test "the shrimp is drawn within its reach, whichever way it heads" {
  var story = Story.new(scene_of(drawing), 1), camera = Camera.new(10, story.tank)
  while story.ending is none {
    camera.play_until(edit story, story.time + 1)
    var canvas = Canvas(100, 80, 10.0)
    camera.finish(edit canvas, story)
    for index, pixel in canvas.pixels {
      point = vec2(F32(index % 100) + 0.5, F32(index / 100) + 0.5) / 10.0
      offset = point - middle(story.tank.shrimp)
      if max(offset.x.abs(), offset.y.abs()) > shrimp_reach { expect pixel.r == 0.0 }
    }
  }
}
