import ./cell { Cell }
import ./grid { Grid }
import ./screen { Screen }

fn stage_for(cells: Grid<Cell>) -> Stage {
  screen = Screen { width: 400, height: 236 }
  screen.stage(cells, screen.scale_for(cells) else panic("the tank doesn't fit"))
}

test "a ring is whole, and is centered on its cell unless that's tiny and at the edge" {
  (columns, rows) = each((2, 1), (20, 10), (80, 40))
  cells = Grid.filled<Cell>(columns, rows, :water)
  stage = stage_for(cells)
  for spot in cells.spots() {
    Ring { center, radius, .. } = Ring.around(spot, stage)
    expect radius >= 5.0
    expect radius <= center.x <= 400.0 - radius and radius <= center.y <= 200.0 - radius

    middle = vec2(F32(spot.x) + 0.5, F32(spot.y) + 0.5) * F32(stage.scale)
    is_inland = 0 < spot.x < columns - 1 and 0 < spot.y < rows - 1
    expect if is_inland or stage.scale >= 10 {
      center == middle
    } else {
      (center - middle).length() < 4.0
    }
  }
}

test "a ring is light between dark edges, and leaves its cell in view" {
  var canvas = Canvas(400, 200, 1.0)
  Ring.around(Spot { x: 5, y: 5 }, stage_for(Grid.filled<Cell>(20, 10, :water))).paint(edit canvas)

  // The red in each pixel, from the cell's middle to the right.
  row = canvas.pixels[110 * 400 + 110..][..30].map(pixel => (pixel.r * 15.0).round())
  expect row[..20] == [0.0; 20] and row[20..24] == [1.0, 14.0, 14.0, 1.0] and row[24..] == [0.0; 6]
}
