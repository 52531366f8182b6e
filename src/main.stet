// burrow SCENE FOLDER
//
// This is the only module that touches files.
import cli
import io
import system
import ./canvas { Canvas }
import ./diary
import ./film
import ./picture
import ./scene { Scene }
import ./screen { Screen }
import ./show { Show }
import ./slot { Length }
import ./tank { Tank }

// Makes a cutaway time-lapse of a shrimp digging the burrow that's drawn in SCENE. It saves PPM
// frames and diary.txt in FOLDER.
data Options {
  scene: cli.File,
  folder: cli.File,
  frames: film.FrameCount = 360,  // how many frames to make
  scale: picture.Scale?,          // how many pixels wide a cell is (16 by default)
  screen: Screen?,                // make a show for visitors, with frames of this size
  length: Length?,                // how long the show lasts, such as 3:00
  seed: Int = 1,                  // another number gives another story
}
  where scale is none or screen is none, "--scale can't be given with --screen",
    length is none or screen is not none, "--length can only be given with --screen"

Options is cli.Cli {
  scene as "SCENE", folder as "FOLDER", screen as "--screen WxH", length as "--length TIME"
}

const default_scale = 16

type Format = film(picture.Scale) | show(Show)

type Failure = bad_scene(Text) | unreadable(Text) | refused(Text) | unsaved(Text)

// Only `save_story` changes the disk, and it's never called for a run that's too large: a film's
// tank has to fit, and a Show can't be made otherwise.
claim never uses files except [files.read, save_story]

fn read_scene(path: Path) -> Scene {
  text = io.read_text(path) catch e { fail Failure.unreadable("{e}") }
  scene.parse(text) catch mistake {
    line = if mistake.line is some(number) { "line {number}: " } else { "" }
    fail Failure.bad_scene("{line}{mistake.problem.message}")
  }
}

fn check_size(drawn: Scene, scale: picture.Scale) {
  claim succeeds == picture.fits(drawn.cells, scale)

  largest = picture.largest_scale(drawn.cells)
  if scale <= largest { return }
  problem = "the tank would be over {picture.max_side.with_commas()} pixels wide or high"
  if largest == 0 {
    fail Failure.refused("{problem}: the drawing is too large for any scale")
  }

  fail Failure.refused("{problem}: the largest scale that fits is {largest}")
}

fn plan_show(drawn: Scene, options: Options, size: Screen) -> Show {
  Show.new(drawn, options.seed, options.frames, size, options.length) catch refusal {
    fail Failure.refused(match refusal {
      :tank_too_large => "the tank doesn't fit above the caption on a {size} screen at any scale"
      :too_long(frames) =>
        "the show would have {frames.with_commas()} frames, and 99,999 is the most"
      :too_short(least) =>
        "the show needs at least {diary.clock(least)} for its captions to be read"
    })
  }
}

fn choose_format(drawn: Scene, options: Options) -> Format {
  if options.screen is some(size) { return :show(plan_show(drawn, options, size)) }
  scale = options.scale else default_scale
  check_size(drawn, scale)
  :film(scale)
}

// Whether a file has one of the names that this program saves.
fn is_output(name: Str) -> Bool {
  if name == "diary.txt" { return true }
  number = name.strip_prefix("frame-")?.strip_suffix(".ppm") else return false
  number.size == 5 and number.parse_digits(10) is some(frame) and frame >= 1
}

fn save_frame(folder: Path, number: Int, frame: Canvas) {
  io.save("{folder}/frame-{number.zero_pad(5)}.ppm", frame.to_ppm(), durable: false)
}

fn save_story(drawn: Scene, options: Options, format: Format) {
  proved require if format is :film(scale) { picture.fits(drawn.cells, scale) }

  // With --length, all that can be saved is a show of exactly that length.
  proved require if options.length is some(length) {
    format is :show(planned) and planned.lasts(length)
  }

  folder = options.folder.path()
  io.make_folders(folder)
  earlier = io.list_names(folder).filter(name => is_output(name))
  if earlier.any(name => io.is_same_file(options.scene.path(), "{folder}/{name}")) {
    fail Failure.unsaved("the output would overwrite the scene")
  }

  // A longer film's last frames would otherwise be played after this one. The diary is saved last,
  // so a folder that has one has all of its frames.
  for name in earlier { io.remove("{folder}/{name}", durable: false) }
  told = match format {
    :film(scale) => film.shoot(drawn, options.seed, options.frames, scale, (number, frame) => {
      save_frame(folder, number, frame)
    })
    :show(planned) => planned.shoot((number, frame) => save_frame(folder, number, frame))
  }

  io.save(
    "{folder}/diary.txt",
    diary.write(told.entries, Tank.new(drawn.cells, drawn.start), told.tank),
  )
  if told.ending is some(ending) {
    Console.print("{diary.clock(told.time)} {ending.sentence()}")
  }

  if format is :show(planned) { Console.print(planned.summary()) }
}

fn run(options: Options) {
  drawn = read_scene(options.scene.path())
  format = choose_format(drawn, options)
  save_story(drawn, options, format) catch io.Error(e) { fail Failure.unsaved("{e}") }
}

fn report(exit_code: u8, message: Str) -> u8 {
  io.report(exit_code, "burrow: {system.unquoted_line(message)}")
}

fn main() -> u8 {
  options = cli.read<Options>("burrow") catch e { return cli.report(e) }
  run(options) catch failure {
    return match failure {
      :bad_scene(message) => report(1, message)
      :unreadable(message) | :refused(message) => report(2, message)
      :unsaved(message) => report(3, message)
    }
  }

  0
}
