// Helpers for tests that look at a saved frame as a visitor would. They only have its bytes.
import shading
import ./animals
import ./canvas { Canvas, Pose }
import ./font
import ./grid { Grid, Spot }
import ./lookout { Predator }

type Pixel { red: Int, green: Int, blue: Int }

pub type Frame { pixels: Grid<Pixel>, scale: Size }

pub fn Frame.from_ppm(bytes: [u8], scale: Size) -> Frame {
  ["P6", across, down, "255", ..] =
    bytes.first_items(24).utf8_lossy().words().list() else panic("it isn't a PPM")
  (some(width), some(height)) = (across.to_int(), down.to_int()) else panic("it has no size")
  levels = bytes["P6\n{width} {height}\n255\n".size..]
  items = levels.chunks(3).map(rgb => Pixel { red: rgb[0], green: rgb[1], blue: rgb[2] })
  Frame { pixels: Grid { width, height, items }, scale }
}

pub fn Frame.part(self, left: Size, top: Size, width: Size, height: Size) -> Frame {
  items = List.filled_by(width * height, i => @pixels.at(Spot {
    x: left + i % width,
    y: top + i / width,
  }))

  Frame { pixels: Grid { width, height, items }, scale: @scale }
}

pub fn Frame.size(self) -> (Size, Size) { (@pixels.width, @pixels.height) }

// Where it differs from another of the same size.
pub fn Frame.differences(self, other: Frame) -> List<Spot> {
  @spots_where(index => @pixels.items[index] != other.pixels.items[index])
}

fn Frame.spots_where(self, is_wanted: fn(Int) -> Bool) -> List<Spot> {
  var found = List<Spot>()
  for index in 0..@pixels.items.size {
    if is_wanted(index) {
      found.push(Spot { x: index % @pixels.width, y: index / @pixels.width })
    }
  }

  found
}

// Every second pixel of every second row, for reading letters of twice the least size.
pub fn Frame.halved(self) -> Frame {
  (width, height) = (@pixels.width / 2, @pixels.height / 2)
  items =
    List.filled_by(width * height, i => @pixels.at(Spot { x: i % width * 2, y: i / width * 2 }))
  Frame { pixels: Grid { width, height, items }, scale: @scale / 2 }
}

pub type Look = sea | hollow | sand | mud | stone

// What most of a cell's middle looks like. Its corners are rounded off, and it may have a chalk
// mark.
pub fn Frame.look_at(self, spot: Spot) -> Look {
  var votes = Map<Look, Int>()
  corner = Spot { x: spot.x * @scale, y: spot.y * @scale }
  for dy in @scale / 4..@scale * 3 / 4 {
    for dx in @scale / 4..@scale * 3 / 4 {
      votes.increment(@pixels.at(corner.offset(dx, dy)).look())
    }
  }

  votes.keys().max_by(look => votes[look]) else panic("the cells are too small to look at")
}

fn Pixel.look(self) -> Look {
  Pixel { red, green, blue } = self
  if blue > red + 40 { return :sea }
  if blue > red { return :stone }
  is_yellowish = 100 * green > 79 * red  // Packed sand has 82%, and a dusty pellet 76%.
  if is_yellowish and red > 140 { return :sand }
  if not is_yellowish and red > 85 { :mud } else { :hollow }
}

// A color is written as 0xrrggbb.
fn pixel_for(hex: Int) -> Pixel {
  Pixel { red: hex >> 16, green: (hex >> 8) & 255, blue: hex & 255 }
}

pub fn Frame.has_color(self, spot: Spot, hex: Int) -> Bool { @pixels.get(spot) == pixel_for(hex) }

pub fn Frame.pixels_of(self, hex: Int) -> List<Spot> {
  wanted = pixel_for(hex)
  @spots_where(index => @pixels.items[index] == wanted)
}

pub const strip_blue = 0x10222e
pub const label_cream = 0xf4e9cf
pub const lookout_yellow = 0xffd93b
pub const alarm_red = 0xe02d2d

pub fn Frame.has_alarm_mark(self) -> Bool { not @pixels_of(alarm_red).is_empty() }

// Whether it has as much red as a mark that's drawn alone. A mark is placed to a tenth of a cell,
// so the scale has to be a multiple of 10.
pub fn Frame.has_whole_alarm_mark(self) -> Bool {
  var page = Canvas(2 * @scale, 2 * @scale, F32(@scale))
  animals.alarm(edit page, Pose { origin: shading.vec2(1.0, 1.0) })
  @pixels_of(alarm_red).size == Frame.from_ppm(page.to_ppm(), @scale).pixels_of(alarm_red).size
}

const carried_mud = 0x9c6f4e

// How many grains of mud are drawn in the shrimp's claws. Each has a dark rim, which parts it from
// the others.
pub fn Frame.count_carried_mud(self) -> Int {
  var unseen = Set.of(@pixels_of(carried_mud)), patches = 0
  while unseen.keys().first() is some(first) {
    patches += 1
    var pending: List<Spot> = [first]
    while pending.pop() is some(spot) {
      if not unseen.swap_remove(spot) { continue }
      for near in 0..9 { pending.push(spot.offset(near % 3 - 1, near / 3 - 1)) }
    }
  }

  patches
}

table back_color(predator: Predator) -> Int {
  :shark     => 0x4a6076
  :grouper   => 0x8c3f3a
  :barracuda => 0x7d97a3
}

// Each kind is known by the color of its back.
pub fn Frame.predators(self) -> List<Predator> {
  Predator.all.filter(predator => not @pixels_of(back_color(predator)).is_empty())
}

// The dots of the letter that has its top left corner here.
fn dots_at(corner: Spot, is_lit: fn(Spot) -> Bool) -> List<Bool> {
  List.filled_by(35, dot => is_lit(corner.offset(dot % 5, dot / 5)))
}

fn dots_of(letter: Char) -> List<Bool> {
  var page = Canvas(5, 7, 1.0)
  font.write(edit page, "{letter}", 0, 0, 1, shading.white)
  dots_at(Spot { x: 0, y: 0 }, spot => page.pixels[5 * spot.y + spot.x].r > 0.5)
}

// What's written under the picture: a line with the clock and the counts, and two of words.
pub data Reading { status: Text, lines: List<Text> }

// As in 2:40.
pub fn Reading.clock(self) -> Text { @status.cut(' ').0 }

pub fn Reading.seconds(self) -> Int {
  (minutes, some(seconds)) = @clock().cut(':') else panic("it has no clock")
  60 * (minutes.to_int() else panic("bad minutes")) + (seconds.to_int() else panic("bad seconds"))
}

// The last of the counts.
pub fn Reading.carrying(self) -> Int {
  @status.cut_text("CARRYING ").1?.to_int() else panic("it has no load")
}

pub fn Reading.text(self) -> Text { @lines.join(" ").trim() }

// Reads the strip, which starts below `rows` rows of cells.
pub fn Frame.read_strip(self, rows: Size = 0) -> Reading {
  alphabet = "ABCDEFGHIJKLMNOPQRSTUVWXYZ0123456789.,:!-' ".char_list()
  letters = Map.of(alphabet, letter => (dots_of(letter), letter))
  lines: List<Text> = List.filled_by(3, line => {
    var text = ""
    for column in 0..(@pixels.width - 8) / 6 {
      corner = Spot { x: 4 + 6 * column, y: rows * @scale + 4 + 10 * line }
      text.push_char(letters[dots_at(corner, spot => @pixels.at(spot).green > 100)])
    }

    text.trim()
  })

  Reading { status: lines[0], lines: lines[1..] }
}

// The top left corner of a label that has just these words, whole, in letters of the least size.
pub fn Frame.find_label(self, text: Str) -> Spot? {
  var page = Canvas(6 * text.size + 3, 11, 1.0)
  font.write(edit page, text, 2, 2, 1, shading.white)
  wanted = Grid {
    width: page.width,
    height: page.height,
    items: page.pixels.map(pixel => if pixel.r > 0.5 { label_cream } else { strip_blue }),
  }

  dots = wanted.spots().sorted_by(dot => wanted.at(dot) != label_cream)
  @pixels_of(label_cream)
    .map(lit => lit.offset(-dots[0].x, -dots[0].y))
    .first_where(corner => dots.all(dot => @has_color(corner.offset(dot.x, dot.y), wanted.at(dot))))
}

// How much has been painted on a black canvas.
pub fn brightness(canvas: Canvas) -> F32 { canvas.pixels.sum(pixel => pixel.r) }
