import ./drawings { tank_of }

test "the middle of a cell shows what's in it" {
  var canvas = Canvas(50, 30, 10.0)
  paint(edit canvas, tank_of("@~~~~ ..=#= ..=~="), 0.0)
  [sea, grain, clay, rock, cave] = [(2, 0), (0, 1), (2, 1), (3, 1), (3, 2)].map(
    ((x, y)) => canvas.pixels[(10 * y + 6) * 50 + 10 * x + 5]
  ) else panic("five cells")

  expect sea.b > sea.r + 0.2
  expect grain.r > 0.75 and grain.r > grain.b + 0.2
  expect 0.35 < clay.r < 0.6 and clay.r > clay.b + 0.1
  expect rock.r.is_near(rock.b, 0.1) and rock.r > 0.4
  expect cave.r < 0.3 and cave.b < 0.3
}
