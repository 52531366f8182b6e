// Runs that are refused, which have to leave the disk as it was, and the largest that aren't.
import server/scenarios { CommandResult, main_host, read_file_bytes, run_command, write_file }
import ./drawings { den, lagoon, mudflat }
import ./main { with_tool }

// The names of all the folders, and what each file holds.
fn whole_disk() -> (List<Text>, Map<Text, List<u8>>) {
  var found = (List<Text>(), Map<Text, List<u8>>())
  main_host().edit_disk(disk => { found = (disk.folders.keys(), disk.files) })
  found
}

// Returns a refused run's message. It has to print nothing else, and neither change an earlier
// film's folder nor make a new one.
fn refusal(drawing: Str, options: Str, exit_code: u8) -> Text {
  write_file("scene", drawing)
  write_file("old/frame-00001.ppm", "an earlier frame")
  write_file("old/diary.txt", "an earlier diary")
  before = whole_disk()
  results = ["old", "new"].map(folder => {
    result = run_command("scene {folder} {options}")
    expect whole_disk() == before
    result
  })

  message = results[0].stderr
  expect results.all(result => result == CommandResult { exit_code, stderr: message })
  message
}

test "a tank that's over 8,192 pixels wide or high is refused, and costs no film" with scenarios {
  (drawing, scale, advice) = each(
    (mudflat(1, 1, 8192), 1, "the drawing is too large for any scale"),
    (mudflat(8193, 1, 1), 16, "the drawing is too large for any scale"),
    (mudflat(8192, 1, 1), 2, "the largest scale that fits is 1"),
    (mudflat(8, 5, 28), 249, "the largest scale that fits is 248"),
    (copy lagoon, 158, "the largest scale that fits is 157"),
    (mudflat(240, 45, 90), 256, "the largest scale that fits is 34"),
  )
  with_tool(() => {
    expect refusal(drawing, "--frames 1 --scale {scale}", 2)
      == "burrow: the tank would be over 8,192 pixels wide or high: {advice}\n"
  })
}

test "a tank of just 8,192 pixels is filmed, though its caption makes it higher" with scenarios {
  with_tool(() => {
    write_file("scene", mudflat(1, 1, 2047))
    expect run_command("scene out --frames 1 --scale 4").exit_code == 0
    expect read_file_bytes("out/frame-00001.ppm")?.starts_with("P6\n4 8228\n") == true
  })
}

test "a show that's refused costs no film" with scenarios {
  with_tool(() => {
    expect refusal(den, "--screen 400", 2).contains("must be like 1920x1080")
    expect refusal(den, "--screen 399x225", 2).contains("from 400x200 to 3840x2160")
    expect refusal(den, "--screen 400x225 --scale 16", 2)
      .contains("--scale can't be given with --screen")
    expect refusal(den, "--screen 3840x200", 2).contains("on a 3840x200 screen at any scale")
    expect refusal(mudflat(401, 1, 1), "--screen 400x225", 2).contains("at any scale")
    expect refusal(den, "--screen 400x225 --frames 99999", 2)
      .contains("frames, and 99,999 is the most")
  })
}

test "a length that's refused costs no film" with scenarios {
  with_tool(() => {
    expect refusal(den, "--length 1:00", 2).contains("--length can only be given with --screen")
    for malformed in ["90", "1:60", "1:5", "3m", "24:00:00"] {
      expect refusal(den, "--screen 400x225 --length {malformed}", 2).contains("must be like 3:00")
    }

    expect refusal(den, "--screen 400x225 --length 2:18:54", 2)
      .contains("100,008 frames, and 99,999 is")
    expect refusal(den, "--screen 400x225 --length 23:59:59", 2).contains("1,036,788 frames")
    expect refusal(den, "--screen 400x225 --length 0:46", 2)
      .contains("needs at least 0:47 for its captions")
    expect refusal(den, "--screen 400x225 --length 0:00", 2)
      .contains("needs at least 0:47 for its captions")
  })
}

test "the limit on frames is on the show that's saved" with scenarios {
  set_time_limit(120s)
  with_tool(() => {
    nook = mudflat(16, 6, 1) + "=======mm=======\n================\n"
    expect refusal(nook, "--screen 400x200 --frames 99999", 2).contains("99,999 is the most")
    expect run_command("scene out --screen 400x200 --frames 99999 --length 0:00:45")
      == CommandResult {
        stdout: "0:21 The burrow is finished.\n540 frames at scale 18, lasting 0:45.\n",
      }
  })
}

test "a mistake's line counts comments and blank lines, with CR LF endings" with scenarios {
  slip = "// A slip in the last row.\r\n\r\n~~~@~~~~\r\n========\r\n===mm==\r\n"
  with_tool(() => {
    expect refusal(slip, "", 1) == "burrow: line 5: this row isn't as wide as the first one\n"
  })
}

test "a mistake in the scene comes before its size" with scenarios {
  with_tool(() => {
    write_file("scene", mudflat(8193, 1, 1) + "==")
    expect run_command("scene out") == CommandResult {
      exit_code: 1,
      stderr: "burrow: line 3: this row isn't as wide as the first one\n",
    }
  })
}

test "a bad title or name is a mistake, before any trouble with a show's size" with scenarios {
  options = each("--frames 1", "--screen 400x225 --frames 99999", "--screen 3840x200")
  with_tool(() => {
    expect refusal(den.replace("chamber 2", "chamber 3"), options, 1)
      .contains("line 2: the drawing has no")
    expect refusal(den.replace("home", "home?"), options, 1).contains("line 1: a title has")
  })
}

test "a mistake in the scene only comes before a length that can't be met" with scenarios {
  attic = den.replace("chamber 2 Nursery", "chamber 3 Attic")
  with_tool(() => {
    expect refusal(attic, "--screen 400x225 --length 2:18:54", 1).contains("line 2")
    expect refusal(attic, "--screen 400x225 --length 0:00", 1).contains("line 2")
    expect refusal(attic, "--screen 400x225 --length 90", 2).contains("must be like 3:00")
    expect refusal(attic, "--length 1:00", 2).contains("only be given with --screen")
  })
}
