// A font of capitals, 5 pixels wide and 7 high.
import shading { Rgb }
import ./canvas { Canvas }

pub const letter_height = 7

// The room that a letter takes, with its gaps.
pub const letter_width = 6
pub const line_height = 10

// The rows go from top to bottom.
table glyph(letter: u8) -> Str? {
  'A'  => ".###. #...# #...# ##### #...# #...# #...#"
  'B'  => "####. #...# #...# ####. #...# #...# ####."
  'C'  => ".###. #...# #.... #.... #.... #...# .###."
  'D'  => "####. #...# #...# #...# #...# #...# ####."
  'E'  => "##### #.... #.... ####. #.... #.... #####"
  'F'  => "##### #.... #.... ####. #.... #.... #...."
  'G'  => ".###. #...# #.... #.### #...# #...# .###."
  'H'  => "#...# #...# #...# ##### #...# #...# #...#"
  'I'  => ".###. ..#.. ..#.. ..#.. ..#.. ..#.. .###."
  'J'  => "..### ...#. ...#. ...#. ...#. #..#. .##.."
  'K'  => "#...# #..#. #.#.. ##... #.#.. #..#. #...#"
  'L'  => "#.... #.... #.... #.... #.... #.... #####"
  'M'  => "#...# ##.## #.#.# #.#.# #...# #...# #...#"
  'N'  => "#...# ##..# #.#.# #..## #...# #...# #...#"
  'O'  => ".###. #...# #...# #...# #...# #...# .###."
  'P'  => "####. #...# #...# ####. #.... #.... #...."
  'Q'  => ".###. #...# #...# #...# #.#.# #..#. .##.#"
  'R'  => "####. #...# #...# ####. #.#.. #..#. #...#"
  'S'  => ".#### #.... #.... .###. ....# ....# ####."
  'T'  => "##### ..#.. ..#.. ..#.. ..#.. ..#.. ..#.."
  'U'  => "#...# #...# #...# #...# #...# #...# .###."
  'V'  => "#...# #...# #...# #...# #...# .#.#. ..#.."
  'W'  => "#...# #...# #...# #.#.# #.#.# ##.## #...#"
  'X'  => "#...# #...# .#.#. ..#.. .#.#. #...# #...#"
  'Y'  => "#...# #...# .#.#. ..#.. ..#.. ..#.. ..#.."
  'Z'  => "##### ....# ...#. ..#.. .#... #.... #####"
  '0'  => ".###. #...# #..## #.#.# ##..# #...# .###."
  '1'  => "..#.. .##.. ..#.. ..#.. ..#.. ..#.. .###."
  '2'  => ".###. #...# ....# ...#. ..#.. .#... #####"
  '3'  => "####. ....# ....# .###. ....# ....# ####."
  '4'  => "...#. ..##. .#.#. #..#. ##### ...#. ...#."
  '5'  => "##### #.... ####. ....# ....# #...# .###."
  '6'  => ".###. #.... #.... ####. #...# #...# .###."
  '7'  => "##### ....# ...#. ..#.. .#... .#... .#..."
  '8'  => ".###. #...# #...# .###. #...# #...# .###."
  '9'  => ".###. #...# #...# .#### ....# ....# .###."
  '.'  => "..... ..... ..... ..... ..... .##.. .##.."
  ','  => "..... ..... ..... ..... .##.. ..#.. .#..."
  ':'  => "..... .##.. .##.. ..... .##.. .##.. ....."
  '!'  => "..#.. ..#.. ..#.. ..#.. ..#.. ..... ..#.."
  '-'  => "..... ..... ..... .###. ..... ..... ....."
  '\'' => "..#.. ..#.. .#... ..... ..... ..... ....."
  ' '  => "..... ..... ..... ..... ..... ..... ....."
  else => none
}

// `left` and `top` are in pixels, and each dot of a letter is `zoom` pixels wide. Text that runs
// off the canvas is cut off. A scene's title and names are checked, so each letter has a glyph.
pub fn write(edit canvas: Canvas, text: Str, left: Size, top: Size, zoom: Size, ink: Rgb) {
  for index, letter in text.upper_ascii().bytes {
    rows = glyph(letter) else panic("the font lacks a letter that a caption uses")
    for dy in 0..letter_height * zoom {
      for dx in 0..5 * zoom {
        (x, y) = (left + index * letter_width * zoom + dx, top + dy)
        if rows[dy / zoom * 6 + dx / zoom] == '#' and x < canvas.width and y < canvas.height {
          canvas.pixels[y * canvas.width + x] = ink
        }
      }
    }
  }
}

test "every glyph has seven rows of five" (letter: u8) {
  if glyph(letter) is some(rows) { expect rows.words().map(row => row.size) == [5; 7] }
}

test "a letter is zoomed, and cut off at the edge" {
  var page = Canvas(4, 14, 1.0)
  write(edit page, "l", 0, 0, 2, shading.white)
  expect page.pixels.count(pixel => pixel.r == 1.0) == 2 * 14 + 2 * 2
}
