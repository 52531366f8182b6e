// The size of a show's frames, and where the tank goes in them.
import ./caption
import ./cell { Cell }
import ./grid { Grid }
import ./picture

type Width = Int where 400 <= it <= 3840
type Height = Int where 200 <= it <= 2160

pub data Screen { width: Width, height: Height }

pub Screen is Shown {
  fn text(self) -> Text { "{@width}x{@height}" }
}

pub Screen is FromText {
  misfit = "must be like 1920x1080, from 400x200 to 3840x2160"

  fn read(text: Str) -> Screen? {
    (across, down) = text.cut('x')
    Screen {
      width: try Width.of(try across.parse_digits(10)),
      height: try Height.of(try (try down).parse_digits(10)),
    }
  }
}

// The height above the strip. It's negative if the strip is higher than the screen.
pub fn Screen.room(self) -> Int { @height - caption.strip_height(@width) }

// The largest scale at which the tank fits above the strip, if there's one.
pub fn Screen.scale_for(self, cells: Grid<Cell>) -> picture.Scale? {
  picture.Scale.of(min(min(@width / cells.width, @room() / cells.height), 256))
}

// The pixel at the tank's top left corner, when the tank is centered above the strip.
pub fn Screen.corner_for(self, cells: Grid<Cell>, scale: picture.Scale) -> (Size, Size) {
  ((@width - cells.width * scale) / 2, (@room() - cells.height * scale) / 2)
}
