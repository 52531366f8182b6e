// Helpers for tests that start from a drawing, and compare with one.
import ./scene { Scene }
import ./tank { Tank }

pub const lagoon: Str = embed "../scenes/lagoon.txt"

// A scene with a title, a name, all three materials, two chambers and a predator.
pub const den = """
  title A shrimp's first home
  chamber 2 Nursery  // the one on the right
  predator shark at 1:00 for 0:20 from left

  ~~~~~~~~~~~~~~~~~~~~~~~~~~~~
  ~~~~~~~~~~~~~~~~~~~~~~~~~~~~
  ~~~~~~~~~~~~~~~~~~~~~~~~~~~~
  ~~~~~~~~~~~~~~~~~~~~~~~~~~~~
  ~~~~~~~~~~~~~~~~~~~~~~~~~~~~
  ~~~~~~~~~~~~~@~~~~~~~~~~~~~~
  =====================.......
  ============###======.......
  ============================
  =======mmm=======mmm========
  ============================
  """

pub const sandbank = """
  ~~~~~~~~~~~~~~~~~~~~~~~~~~~~
  ~~~~~~~~~~~~~~~~~~~~~~~~~~~~
  ~~~~~~~~~~~~~~~~~~~~~~~~~~~~
  ~~~~~~~~~~~~~~~~~~~~~~~~~~~~
  ~~~~~~~~~~~~~~~~~~~~~~~~~~~~
  ~~~~~~~~~~~~~@~~~~~~~~~~~~~~
  ............................
  ............###.............
  ....ssss....................
  ====mmmm=========mmmmm======
  =================mmmmm======
  ============================
  """

pub const shark_bank = "predator shark at 2:00 for 0:30 from left\n\n{sandbank}"

// The shrimp ends up digging into its own heap, and putting the grains back.
pub const heap = """
  predator shark at 3:12 for 10:20 from left
  ~~~~~~~~~~~~~~~
  ~~~~~~~~~~~~~~~
  ~~~~~~~~~~~~~~~
  ~~~~~~~~~~~~~~~
  ~~~~~~~~~~~~~~~
  ~~~~~~~~~~~~~~~
  ~~~~~~~~~~~~~~~
  ~~~~~~~~~~~@~~~
  ......sss....~~
  ======sss====~~
  ......sss~.....
  ======s..~.====
  ..............s
  ...............
  s..............
  """

pub const three_predators = """
  predator shark at 0:15 for 0:20 from left
  predator barracuda at 3:00 for 0:20 from right
  predator grouper at 6:00 for 0:20 from left
  {sandbank}
  """

// Water down to the shrimp's row, and mud below it.
pub fn mudflat(width: Size, water: Size, mud: Size) -> Text {
  shrimp_row = "~".repeat((width - 1) / 2) + "@" + "~".repeat(width / 2)
  "{"~".repeat(width)}\n".repeat(water - 1) + "{shrimp_row}\n" + "{"=".repeat(width)}\n".repeat(mud)
}

const late_shark = "predator shark at 0:50 for 0:20 from left"

pub const rock = """
  {late_shark}
  ~~~~~~~~~~~~~~~~~~~~~~~~~~~~
  ~~~~~~~~~~~~~~~~###~~~~~~~~~
  ~~~~~~~~~~~~~~~~###~~~~~~~~~
  ~~~~~~~~~~~~~~~~###~~~~~~~~~
  ~~~~~~~~~~~~~~~~###~~~~~~~~~
  ~~~~~~~~~~~~~@~~###~~~~~~~~~
  ============================
  ============================
  ===========mmmm=============
  ============================
  """

// The shrimp starts in the top row, and the drawing is 28 columns wide.
pub fn from_the_top(water: Size, ground: Str) -> Text {
  "{late_shark}\n{mudflat(28, 1, 0)}{"{"~".repeat(28)}\n".repeat(water - 1)}{ground}"
}

// A row of 24 chambers that stones wall in, so that the diary's last entry is a long one.
pub fn walled() -> Text {
  (water, stones) = ("~".repeat(49), "#".repeat(49))
  "{water}\n".repeat(5)
    + "{water[..24]}@{water[..24]}\n{"=".repeat(49)}\n{stones}\n{"#m".repeat(24)}#\n{stones}\n"
}

// The rows are separated by spaces.
pub fn scene_of(drawing: Str) -> Scene {
  scene.parse(drawing.replace(" ", "\n")) catch e { panic("a bad drawing: {e}") }
}

pub fn tank_of(drawing: Str) -> Tank {
  drawn = scene_of(drawing)
  Tank.new(drawn.cells, drawn.start)
}

// As in a scene, but with : for packed sand and o for a pellet of mud.
pub fn drawing_of(tank: Tank) -> Text {
  var drawing = ""
  for spot in tank.cells.spots() {
    if spot.x == 0 and spot.y > 0 { drawing.add(" ") }
    drawing.add(match tank.cells.at(spot) {
      :water => if spot == tank.shrimp { "@" } else { "~" }
      :sand => "."
      :packed_sand => ":"
      :mud => "="
      :mud_pellet => "o"
      :stone => "#"
    })
  }

  drawing
}
