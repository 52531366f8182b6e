// Helpers for tests that start from a drawing, and compare with one.
import ./scene { Scene }
import ./tank { Tank }

// The rows are separated by spaces.
pub fn scene_of(drawing: Str) -> Scene {
  scene.parse(drawing.replace(" ", "\n")) catch e { panic("a bad drawing: {e}") }
}

pub fn tank_of(drawing: Str) -> Tank {
  drawn = scene_of(drawing)
  Tank.new(drawn.cells, drawn.start)
}

// As in a scene, but with : for packed sand and o for a pellet of mud.
pub fn drawing_of(tank: Tank) -> Text {
  var drawing = ""
  for spot in tank.cells.spots() {
    if spot.x == 0 and spot.y > 0 { drawing.add(" ") }
    drawing.add(match tank.cells.at(spot) {
      :water => if spot == tank.shrimp { "@" } else { "~" }
      :sand => "."
      :packed_sand => ":"
      :mud => "="
      :mud_pellet => "o"
      :stone => "#"
    })
  }

  drawing
}
