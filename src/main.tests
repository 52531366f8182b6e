// These tests run the real main on a simulated machine, and look at its files and exit codes. So do
// refusals.tests, saved_diary.tests, saved_film.tests and saved_show.tests, each for one subject.
import server/scenarios { CommandResult, read_file, read_file_bytes, run_command, write_file }
import ./drawings { den }
import ./frames { Frame }

const pit = "~~~~~~~~\n@~~~~~~~\n=#######\nm#######\n"

pub fn with_tool(steps: fn()) {
  scenarios.run(main, autostart: false, files: [("pit", pit)], steps)
}

pub fn saved_frame(number: Int, scale: Size) -> Frame {
  saved = read_file_bytes("out/frame-{number.zero_pad(5)}.ppm") else panic("a frame is missing")
  Frame.from_ppm(saved, scale)
}

test "the diary is saved" with scenarios {
  with_tool(() => {
    expect run_command("pit out --frames 1")
      == CommandResult { stdout: "0:17 The burrow is finished.\n" }
    expect read_file("out/diary.txt") == """
      Burrow Behind Glass: the diary

         0:00  The shrimp plans a tunnel of 1 cell to chamber 1.
         0:01  It breaks ground at column 1, row 3.
         0:03  It breaks through into chamber 1.
         0:03  Chamber 1 is dug.
         0:06  The first load is tipped on the seabed.
         0:17  The burrow is finished.

      Grains   drawn  at the end
      sand         0           0
      mud          2           2
      stone       14          14

      """
  })
}

const readme: Str = embed "../README.md"
const readme_scene: Str = embed "../scenes/sandbank.txt"

fn is_in_readme(block: Str) -> Bool {
  readme.contains(block.lines().map(line => "{"    {line}".trim_end()}\n").join(""))
}

test "README.md's first example runs as shown" with scenarios {
  with_tool(() => {
    write_file("sandbank", readme_scene)
    printed = run_command("sandbank out --frames 1").stdout
    expect is_in_readme(readme_scene) and readme.contains("It prints `{printed.trim()}`")
    expect is_in_readme(read_file("out/diary.txt") else panic("there's no diary"))
  })
}

test "each failure has its exit code" with scenarios {
  with_tool(() => {
    write_file("uneven", "@~\n.")
    expect run_command("uneven out") == CommandResult {
      exit_code: 1,
      stderr: "burrow: line 2: this row isn't as wide as the first one\n",
    }

    expect run_command("missing out")
      == CommandResult { exit_code: 2, stderr: "burrow: \"missing\": no such file or folder\n" }
    expect run_command("pit out --frames 0").exit_code == 2
    expect run_command("pit out --scale 0").exit_code == 2
    expect run_command("pit").exit_code == 2
    expect run_command("pit uneven").exit_code == 3
  })
}

test "a file that has the folder's name is left as it was" with scenarios {
  with_tool(() => {
    write_file("den", den)
    write_file("taken", "hi\n")
    result = run_command("den taken --frames 1")
    expect (result.exit_code, result.stdout) == (3, "") and result.stderr.contains("folder")
    expect read_file("taken") == "hi\n"
  })
}

test "the scene is never overwritten" with scenarios {
  with_tool(() => {
    write_file("out/diary.txt", pit)
    expect run_command("out/diary.txt out").exit_code == 3
    expect read_file("out/diary.txt") == pit
  })
}

test "a film replaces a longer one, and leaves other files alone" with scenarios {
  with_tool(() => {
    expect run_command("pit out --frames 3 --scale 2").exit_code == 0
    write_file("out/frame-best.ppm", "mine")
    last = read_file_bytes("out/frame-00003.ppm") else panic("there's no last frame")
    expect last.starts_with("P6\n16 ") and read_file_bytes("out/frame-00001.ppm") != last

    expect run_command("pit out --frames 2 --scale 2").exit_code == 0
    expect read_file_bytes("out/frame-00002.ppm") is not none
    expect read_file_bytes("out/frame-00003.ppm") is none
    expect read_file("out/frame-best.ppm") == "mine"
  })
}

test "a title card that's numbered before the first frame is left alone" with scenarios {
  with_tool(() => {
    write_file("out/frame-00000.ppm", "mine")
    expect run_command("pit out --frames 1 --scale 1").exit_code == 0
    expect read_file("out/frame-00000.ppm") == "mine"
  })
}

test "a numbered file is only removed if a film could have saved it" {
  digits = each(1..=6)
  for number in 0..=100_000 {
    written = number.zero_pad(digits)
    expect is_output("frame-{written}.ppm") == (1 <= number <= 99_999 and written.size == 5)
  }
}
