// The size of a show's frames, and where the tank goes in them.
import shading { Vec2, vec2 }
import ./caption
import ./cell { Cell }
import ./grid { Grid }
import ./picture
import ./strip

type Width = Int where 400 <= it <= 3840
type Height = Int where 200 <= it <= 2160

pub data Screen { width: Width, height: Height }

pub Screen is Shown {
  fn text(self) -> Text { "{@width}x{@height}" }
}

pub Screen is FromText {
  misfit = "must be like 1920x1080, from 400x200 to 3840x2160"

  fn read(text: Str) -> Screen? {
    (across, down) = text.cut('x')
    Screen {
      width: try Width.of(try across.parse_digits(10)),
      height: try Height.of(try (try down).parse_digits(10)),
    }
  }
}

// The height above the strip. It's negative if the strip is higher than the screen.
fn Screen.room(self) -> Int { @height - strip.height_for(@width) }

// The largest scale at which the tank fits above the strip, if there's one.
pub fn Screen.scale_for(self, cells: Grid<Cell>) -> picture.Scale? {
  claim every scale in 1..=256 {
    (result is some(largest) and scale <= largest)
      == (cells.width * scale <= @width and cells.height * scale <= @height - 36 * (@width / 400))
  }

  claim if result is some(scale) { picture.fits(cells, scale) }

  picture.Scale.of(min(min(@width / cells.width, @room() / cells.height), 256))
}

// The part of a frame that's above the strip, with the tank in its middle. It's all in pixels.
pub data Stage {
  width: Size,
  height: Size,
  left: Size,  // Of the tank.
  top: Size,
  scale: picture.Scale,
  zoom: Size,  // How wide a dot of a label is.
}

// Labels are as large as the caption, unless the stage would be fewer dots high than this.
const least_dots = 100

pub fn Screen.stage(self, cells: Grid<Cell>, scale: picture.Scale) -> Stage {
  Stage {
    width: @width,
    height: @room(),
    left: (@width - cells.width * scale) / 2,
    top: (@room() - cells.height * scale) / 2,
    scale,
    zoom: (@room() / least_dots).clamp(1, strip.zoom_for(@width)),
  }
}

// Where a point of the tank is, given in cells.
pub fn Stage.pixel_at(self, point: Vec2) -> Vec2 {
  vec2(F32(@left), F32(@top)) + point * F32(@scale)
}
