import shading { Rgb }
import ./drawings { scene_of }

const drawing =
  "~~~~~~~~~~ ~~~~~~~~~~ ~~~~~~~~~~ ~~~~~~~~~~ ~~~~~~~~~~ ~~~@~~~~~~ ========== ===mm====="

fn color_at(canvas: Canvas, point: Vec2) -> Rgb {
  (x, y) = ((point.x * canvas.scale).to_int_clamped(), (point.y * canvas.scale).to_int_clamped())
  canvas.pixels[y * canvas.width + x]
}

test "every frame shows the shrimp where it is" {
  var story = Story.new(scene_of(drawing), 1), camera = Camera.new(10, story.tank)
  while story.ending is none {
    story.tick()
    camera.follow(story)
    body = color_at(camera.shoot(story), middle(story.tank.shrimp))
    expect body.r > 0.9 and body.b < 0.3
  }
}

test "a predator comes in from its own side" {
  var drawn = scene_of(drawing)
  is_from_left = each(true, false)
  drawn.visits.push(Visit { predator: :grouper, arrives: 0, stays: 10, is_from_left })
  var story = Story.new(drawn, 1), camera = Camera.new(10, story.tank)
  for _ in 0..3 { story.tick() }
  canvas = camera.shoot(story)
  (left, right) = (color_at(canvas, vec2(1.5, 2.0)), color_at(canvas, vec2(8.5, 2.0)))
  expect (left.r > left.b) == is_from_left and (right.r > right.b) != is_from_left
}
