// burrow SCENE FOLDER
//
// This is the only module that touches files.
import cli
import io
import system
import ./diary
import ./scene { Scene }
import ./story
import ./tank { Tank }

// Makes a cutaway time-lapse of a shrimp digging the burrow that's drawn in SCENE. It saves PPM
// frames and diary.txt in FOLDER.
data Options {
  scene: cli.File,
  folder: cli.File,
  seed: Int = 1,  // another number gives another story
}

Options is cli.Cli { scene as "SCENE", folder as "FOLDER" }

type Failure = bad_scene(Text) | unreadable(Text) | unsaved(Text)

fn read_scene(path: Path) -> Scene {
  text = io.read_text(path) catch e { fail Failure.unreadable("{e}") }
  scene.parse(text) catch mistake {
    line = if mistake.line is some(number) { "line {number}: " } else { "" }
    fail Failure.bad_scene("{line}{mistake.problem.message}")
  }
}

fn save_story(drawn: Scene, options: Options) {
  folder = options.folder.path()
  diary_path: Path = "{folder}/diary.txt"
  io.make_folders(folder)
  if io.is_same_file(options.scene.path(), diary_path) {
    fail Failure.unsaved("the diary would overwrite the scene")
  }

  told = story.tell(drawn, options.seed)
  io.save(diary_path, diary.write(told.entries, Tank.new(drawn.cells, drawn.start), told.tank))
  if told.ending is some(ending) {
    Console.print("{diary.clock(told.time)} {ending.sentence()}")
  }
}

fn run(options: Options) {
  drawn = read_scene(options.scene.path())
  save_story(drawn, options) catch io.Error(e) { fail Failure.unsaved("{e}") }
}

fn report(exit_code: u8, message: Str) -> u8 {
  io.report(exit_code, "burrow: {system.unquoted_line(message)}")
}

fn main() -> u8 {
  options = cli.read<Options>("burrow") catch e { return cli.report(e) }
  run(options) catch failure {
    return match failure {
      :bad_scene(message) => report(1, message)
      :unreadable(message) => report(2, message)
      :unsaved(message) => report(3, message)
    }
  }

  0
}
