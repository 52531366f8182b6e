import ./drawings { scene_of }
import ./frames { Frame, brightness }
import ./lookout { Visit }

// The lookout alone, on black. The seabed is stone, and a boulder may lie on it at `boulder`.
fn lookout_at(width: Size, entrance: Int, boulder: Int, is_alarmed: Bool) -> Canvas {
  symbols =
    List.filled_by(width, x => if x == entrance { "@" } else if x == boulder { "#" } else { "~" })
  var drawn = scene_of("{"~".repeat(width)} ".repeat(5) + "{symbols.join("")} {"#".repeat(width)}")
  if is_alarmed {
    drawn.visits.push(Visit { predator: :shark, arrives: 10, stays: 10, is_from_left: true })
  }

  var story = Story.new(drawn, 1), canvas = Canvas(4 * width, 4 * 7, 4.0)
  story.tick()
  for layer in Layer.all { Perch.of(story).paint(edit canvas, layer, 0.0) }
  canvas
}

test "in a tank of six columns or more, the glass cuts off none of the lookout or its mark" {
  (width, is_alarmed) = (each(6..=9), each(false, true))
  whole = brightness(lookout_at(20, 10, -1, is_alarmed))
  expect whole > 10.0
  for entrance in 0..width {
    expect (brightness(lookout_at(width, entrance, -1, is_alarmed)) - whole).abs() < 0.01
  }
}

test "the lookout is mirrored in the last three columns, unless they're among the first three" {
  (width, is_alarmed) = (each(1..=8), each(false, true))
  for entrance in 0..width {
    is_mirrored = [1, 2, 3].has(width - entrance) and not [0, 1, 2].has(entrance)
    for boulder in 0..width {
      shown = lookout_at(width, entrance, boulder, is_alarmed)

      // The same ground, or its mirror image, in the middle of a wide tank.
      offset = if is_mirrored { entrance - boulder } else { boulder - entrance }
      usual = lookout_at(20, 10, 10 + offset, is_alarmed)
      for index, pixel in shown.pixels {
        (x, y) = (index % shown.width - 4 * entrance, index / shown.width)
        expected = usual.pixels[y * usual.width + 40 + if is_mirrored { 3 - x } else { x }]
        expect (pixel.r - expected.r).abs() < 0.001 and (pixel.b - expected.b).abs() < 0.001
      }
    }
  }
}

test "the mark is painted once: over the shrimp in deep water, and behind it in shallow" {
  water = each(4, 5)
  var drawn = scene_of("~~~~~~ ".repeat(water - 1) + "@~~~~~ ######")
  drawn.visits.push(Visit { predator: :shark, arrives: 10, stays: 10, is_from_left: true })
  var story = Story.new(drawn, 1)
  story.tick()
  for layer in Layer.all {
    var canvas = Canvas(8 * 6, 8 * water, 8.0)
    Perch.of(story).paint(edit canvas, layer, 0.0)
    expect Frame.from_ppm(canvas.to_ppm(), 8).has_alarm_mark()
      == (layer == if water == 5 { :over_shrimp } else { :behind_shrimp })
  }
}
