// These tests run the real main on a simulated machine.
import server/scenarios {
  CommandResult, main_host, read_file, read_file_bytes, run_command, write_file,
}
import ./drawings { den, heap, lagoon, sandbank, shark_bank, walled }
import ./frames { Frame, Look, Reading, alarm_red, label_cream, lookout_yellow, strip_blue }
import ./grid { Spot }
import ./lookout { Predator }
import ./picture { Camera }
import ./story { Story }

const pit = "~~~~~~~~\n@~~~~~~~\n=#######\nm#######\n"

fn with_tool(steps: fn()) {
  scenarios.run(main, autostart: false, files: [("pit", pit)], steps)
}

test "the diary is saved" with scenarios {
  with_tool(() => {
    expect run_command("pit out --frames 1")
      == CommandResult { stdout: "0:17 The burrow is finished.\n" }
    expect read_file("out/diary.txt") == """
      Burrow Behind Glass: the diary

         0:00  The shrimp plans a tunnel of 1 cell to chamber 1.
         0:01  It breaks ground at column 1, row 3.
         0:03  It breaks through into chamber 1.
         0:03  Chamber 1 is dug.
         0:06  The first load is tipped on the seabed.
         0:17  The burrow is finished.

      Grains   drawn  at the end
      sand         0           0
      mud          2           2
      stone       14          14

      """
  })
}

test "each failure has its exit code" with scenarios {
  with_tool(() => {
    write_file("uneven", "@~\n.")
    expect run_command("uneven out") == CommandResult {
      exit_code: 1,
      stderr: "burrow: line 2: this row isn't as wide as the first one\n",
    }

    expect run_command("missing out")
      == CommandResult { exit_code: 2, stderr: "burrow: \"missing\": no such file or folder\n" }
    expect run_command("pit out --frames 0").exit_code == 2
    expect run_command("pit out --scale 0").exit_code == 2
    expect run_command("pit").exit_code == 2
    expect run_command("pit uneven").exit_code == 3
  })
}

test "the scene is never overwritten" with scenarios {
  with_tool(() => {
    write_file("out/diary.txt", pit)
    expect run_command("out/diary.txt out").exit_code == 3
    expect read_file("out/diary.txt") == pit
  })
}

test "a film replaces a longer one, and leaves other files alone" with scenarios {
  with_tool(() => {
    expect run_command("pit out --frames 3 --scale 2").exit_code == 0
    write_file("out/frame-best.ppm", "mine")
    last = read_file_bytes("out/frame-00003.ppm") else panic("there's no last frame")
    expect last.starts_with("P6\n16 ") and read_file_bytes("out/frame-00001.ppm") != last

    expect run_command("pit out --frames 2 --scale 2").exit_code == 0
    expect read_file_bytes("out/frame-00002.ppm") is not none
    expect read_file_bytes("out/frame-00003.ppm") is none
    expect read_file("out/frame-best.ppm") == "mine"
  })
}

test "a title card that's numbered before the first frame is left alone" with scenarios {
  with_tool(() => {
    write_file("out/frame-00000.ppm", "mine")
    expect run_command("pit out --frames 1 --scale 1").exit_code == 0
    expect read_file("out/frame-00000.ppm") == "mine"
  })
}

// Water down to the shrimp's row, and mud below it.
fn mudflat(width: Size, water: Size, mud: Size) -> Text {
  shrimp_row = "~".repeat((width - 1) / 2) + "@" + "~".repeat(width / 2)
  "{"~".repeat(width)}\n".repeat(water - 1) + "{shrimp_row}\n" + "{"=".repeat(width)}\n".repeat(mud)
}

// The names of all the folders, and what each file holds.
fn whole_disk() -> (List<Text>, Map<Text, List<u8>>) {
  var found = (List<Text>(), Map<Text, List<u8>>())
  main_host().edit_disk(disk => { found = (disk.folders.keys(), disk.files) })
  found
}

// Returns a refused run's message. It has to print nothing else, and neither change an earlier
// film's folder nor make a new one.
fn refusal(drawing: Str, options: Str, exit_code: u8) -> Text {
  write_file("scene", drawing)
  write_file("old/frame-00001.ppm", "an earlier frame")
  write_file("old/diary.txt", "an earlier diary")
  before = whole_disk()
  results = ["old", "new"].map(folder => {
    result = run_command("scene {folder} {options}")
    expect whole_disk() == before
    result
  })

  message = results[0].stderr
  expect results.all(result => result == CommandResult { exit_code, stderr: message })
  message
}

test "a tank that's over 8,192 pixels wide or high is refused, and costs no film" with scenarios {
  (drawing, scale, advice) = each(
    (mudflat(1, 1, 8192), 1, "the drawing is too large for any scale"),
    (mudflat(8193, 1, 1), 16, "the drawing is too large for any scale"),
    (mudflat(8192, 1, 1), 2, "the largest scale that fits is 1"),
    (mudflat(8, 5, 28), 249, "the largest scale that fits is 248"),
    (copy lagoon, 158, "the largest scale that fits is 157"),
    (mudflat(240, 45, 90), 256, "the largest scale that fits is 34"),
  )
  with_tool(() => {
    expect refusal(drawing, "--frames 1 --scale {scale}", 2)
      == "burrow: the tank would be over 8,192 pixels wide or high: {advice}\n"
  })
}

test "a tank of just 8,192 pixels is filmed, though its caption makes it higher" with scenarios {
  with_tool(() => {
    write_file("scene", mudflat(1, 1, 2047))
    expect run_command("scene out --frames 1 --scale 4").exit_code == 0
    expect read_file_bytes("out/frame-00001.ppm")?.starts_with("P6\n4 8228\n") == true
  })
}

test "a mistake in the scene comes before its size" with scenarios {
  with_tool(() => {
    write_file("scene", mudflat(8193, 1, 1) + "==")
    expect run_command("scene out") == CommandResult {
      exit_code: 1,
      stderr: "burrow: line 3: this row isn't as wide as the first one\n",
    }
  })
}

test "a numbered file is only removed if a film could have saved it" {
  digits = each(1..=6)
  for number in 0..=100_000 {
    written = number.zero_pad(digits)
    expect is_output("frame-{written}.ppm") == (1 <= number <= 99_999 and written.size == 5)
  }
}

// Runs a scene whose burrow is finished at `end`, and returns its diary's lines that have `words`.
fn diary_lines(drawing: Str, end: Str, words: Str, seed: Int = 1) -> List<Text> {
  var written = ""
  with_tool(() => {
    write_file("scene", drawing)
    expect run_command("scene out --frames 1 --scale 1 --seed {seed}")
      == CommandResult { stdout: "{end} The burrow is finished.\n" }
    written = read_file("out/diary.txt") else panic("there's no diary")
  })

  written.lines().filter(line => line.contains(words)).map(line => "{line.trim_start()}")
}

test "a grain that rolls into the burrow twice is counted once" with scenarios {
  expect diary_lines(lagoon, "51:49", "falls").has("13:30  Sand falls into the burrow: 2 grains.")
  expect diary_lines(lagoon, "1:03:30", "falls", seed: 12)
    .has("16:18  Sand falls into the burrow: 2 grains.")
  expect diary_lines(lagoon, "57:16", "falls", seed: 7)
    .has("20:44  Sand falls into the burrow: 4 grains.")
}

test "a fall with any sand that was never tipped is told as sand" with scenarios {
  falls = diary_lines(lagoon, "1:03:30", "falls", seed: 12)
  expect falls.has("3:09  Sand falls into the burrow: 1 grain.")
  expect falls.has("15:19  Sand falls into the burrow: 3 grains.")
  expect falls.has("18:39  Sand falls into the burrow: 4 grains.")
  expect diary_lines(lagoon, "57:59", "falls", seed: 4)
    .has("20:28  Sand falls into the burrow: 7 grains.")
  expect diary_lines(shark_bank, "9:05", "falls", seed: 10)
    .has("2:23  Sand falls into the burrow: 1 grain.")
}

test "a load that slides back in is told as spoil" with scenarios {
  expect diary_lines(lagoon, "51:49", "Spoil")
    .has("36:28  Spoil slides back down the entrance: 3 grains.")
  expect diary_lines(shark_bank, "8:59", "Spoil")
    .has("2:51  Spoil slides back down the entrance: 3 grains.")
}

test "the way is only called blocked if the shrimp is shut in" with scenarios {
  expect diary_lines(lagoon, "51:49", "wriggles")
    .has("1:03  The way is blocked, so the shrimp wriggles through, passing grains behind it.")

  // Here the shrimp could have gone around.
  expect diary_lines(lagoon, "59:34", "wriggles", seed: 720)
    .has("19:52  The shrimp wriggles through the ground, passing grains behind it.")
}

const mound = """
  ~~~~~~~~~~~~~~~~~~~~~~~~~~~~
  ~~~~~~~~~~~~~~~~~~~~~~~~~~~~
  ~~~~~~~~~~~~~~~~~~~~~~~~~~~~
  ~~~~~~~~~~~~~~~~~~~~~~~~~~~~
  ~~~~~~~~~~~~~@~~~~~~~~~~~~~~
  ~~~~~~~~~~~~~...............
  ............................
  ............................
  ============================
  ===========mmmmm============
  ============================
  """

test "ground is broken once, even if the first hole becomes open water" with scenarios {
  expect diary_lines(mound, "1:22", "breaks ground")
    == ["0:01  It breaks ground at column 14, row 6."]
}

test "a predator that comes during another's warning gets its own alarm" with scenarios {
  script = """
    predator grouper at 2:00 for 0:40 from left
    predator shark at 2:30 for 0:40 from right
    """
  expect diary_lines("{script}\n{sandbank}", "10:20", "lookout") == [
    "1:40  Alarm! The lookout spots a grouper. The shrimp stays inside.",
    "2:10  Alarm! The lookout spots a shark. The shrimp stays inside.",
    "3:11  The lookout gives the all-clear.",
  ]
}

test "alarms start at 0:01, and those of one second go in the script's order" with scenarios {
  script = """
    predator barracuda at 0:20 for 0:10 from left
    predator shark at 0:05 for 0:10 from right
    predator grouper at 0:51 for 0:10 from left
    """
  expect diary_lines("{script}\n{sandbank}", "9:46", "lookout") == [
    "0:01  Alarm! The lookout spots a barracuda. The shrimp runs for cover.",
    "0:01  Alarm! The lookout spots a shark. The shrimp runs for cover.",
    "0:31  Alarm! The lookout spots a grouper. The shrimp stays inside.",
    "1:02  The lookout gives the all-clear.",
  ]
}

test "a shrimp that gives up doesn't blame the sand, which may be at rest" with scenarios {
  with_tool(() => {
    write_file("heap", heap)
    ending = "The shrimp gives up, since its digging no longer makes the burrow larger."
    expect run_command("heap out --frames 1 --scale 1")
      == CommandResult { stdout: "28:58 {ending}\n" }
    written = read_file("out/diary.txt") else panic("there's no diary")
    expect written.contains(
      "24:13  Repairs are done, with 1 grain carried back out.\n  28:58  {ending}\n"
    )
  })
}

fn look_of(tank: Tank, spot: Spot) -> Look {
  match tank.cells.at(spot) {
    :water => if tank.is_outside(spot) { :sea } else { :hollow }
    :sand | :packed_sand => :sand
    :mud | :mud_pellet => :mud
    :stone => :stone
  }
}

// Whether the shrimp, the lookout or a predator may be drawn in front of a cell.
fn is_behind_animal(story: Story, spot: Spot) -> Bool {
  (shrimp, entrance) = (story.tank.shrimp, story.plan.entrance else story.plan.start)
  max((spot.x - shrimp.x).abs(), (spot.y - shrimp.y).abs()) <= 1
    or (0 <= spot.x - entrance.x <= 3 and spot.y <= entrance.y and story.tank.is_outside(spot))
    or (story.tank.is_warned and spot.y < 5)
}

test "each saved frame shows the ground, counts and news of the time on its clock" with scenarios {
  with_tool(() => {
    write_file("scene", shark_bank)
    expect run_command("scene out --frames 12 --scale 12").stdout.starts_with("8:59 ")

    var story = Story.new(scene.parse(shark_bank), 1), clocks = List<Text>()
    for number in 1..=12 {
      frame = saved_frame(number, 12)
      reading = frame.read_strip(12)
      clock = reading.clock()
      while diary.clock(story.time) != clock and story.ending is none { story.tick() }
      clocks.push(clock)

      expect reading.status
        == "{clock}    SAND 81  MUD 84  STONE 3  CARRYING {story.tank.load.size}"
      if story.entries.last() is some(latest) {
        expect reading.text().contains(latest.event.sentence().upper_ascii())
      }

      in_view = story.tank.cells.spots().filter(spot => not is_behind_animal(story, spot))
      expect in_view.filter(spot => frame.look_at(spot) != look_of(story.tank, spot)) == []
    }

    expect clocks[0] == "0:00" and clocks[11] == "8:59" and Set.of(clocks).size == 12
  })
}

fn saved_frame(number: Int, scale: Size) -> Frame {
  saved = read_file_bytes("out/frame-{number.zero_pad(5)}.ppm") else panic("a frame is missing")
  Frame.from_ppm(saved, scale)
}

const edge = """
  predator shark at 0:40 for 0:20 from left
  ~~~~~~~~~~~~~~~~~~~~~~~~~~~~
  ~~~~~~~~~~~~~~~~~~~~~~~~~~~~
  ~~~~~~~~~~~~~~~~~~~~~~~~~~~~
  ~~~~~~~~~~~~~~~~~~~~~~~~~~~~
  ~~~~~~~~~~~~~~~~~~~~~~~~~~~~
  ~~~~~~~~~~~~~~~~~~~~~~~~~~~@
  ============================
  ============================
  ============================
  =======================mmmm=
  ============================
  """

test "the lookout and its mark are to the left of an entrance in the last column" with scenarios {
  with_tool(() => {
    write_file("scene", edge)
    expect run_command("scene out --frames 20 --scale 8")
      == CommandResult { stdout: "2:01 The burrow is finished.\n" }

    var marked_columns = Set<Int>()
    for number in 1..=20 {
      frame = saved_frame(number, 8)
      fish_columns = frame.pixels_of(lookout_yellow).map(pixel => pixel.x / 8)
      expect fish_columns.has(25) and fish_columns.has(26)
      marked_columns.extend(frame.pixels_of(alarm_red).map(pixel => pixel.x / 8))
    }

    expect marked_columns == Set.of([26, 27])
  })
}

const three = """
  predator shark at 0:15 for 0:20 from left
  predator barracuda at 3:00 for 0:20 from right
  predator grouper at 6:00 for 0:20 from left
  {sandbank}
  """

test "an alarm says where the shrimp was" with scenarios {
  expect diary_lines(three, "12:14", "Alarm!") == [
    "0:01  Alarm! The lookout spots a shark. The shrimp runs for cover.",
    "2:40  Alarm! The lookout spots a barracuda. The shrimp stays inside.",
    "5:40  Alarm! The lookout spots a grouper. The shrimp stays inside.",
  ]
}

test "an all-clear and a fall in one second share their entry for planning again" with scenarios {
  expect diary_lines(three, "12:14", " 6:21 ") == [
    "6:21  The lookout gives the all-clear.",
    "6:21  The shrimp plans again, and keeps to its route.",
    "6:21  Sand falls into the burrow: 4 grains.",
  ]

  expect diary_lines(three, "12:14", "plans again").map(line => line.cut(' ').0)
    == ["0:36", "0:45", "6:21"]
}

// A film of `three`, with the time of each frame.
fn film_three() -> List<(Int, Frame)> {
  write_file("scene", three)
  expect run_command("scene out --frames 60 --scale 6")
    == CommandResult { stdout: "12:14 The burrow is finished.\n" }
  List.filled_by(60, index => {
    frame = saved_frame(index + 1, 6)
    (frame.read_strip(12).seconds(), frame)
  })
}

test "a saved frame has the alarm mark exactly when the warning is on" with scenarios {
  with_tool(() => {
    for (time, frame) in film_three() {
      expect frame.has_alarm_mark() == (time is 1..=35 | 160..=200 | 340..=380)
    }
  })
}

const late_shark = "predator shark at 0:50 for 0:20 from left"

const rock = """
  {late_shark}
  ~~~~~~~~~~~~~~~~~~~~~~~~~~~~
  ~~~~~~~~~~~~~~~~###~~~~~~~~~
  ~~~~~~~~~~~~~~~~###~~~~~~~~~
  ~~~~~~~~~~~~~~~~###~~~~~~~~~
  ~~~~~~~~~~~~~~~~###~~~~~~~~~
  ~~~~~~~~~~~~~@~~###~~~~~~~~~
  ============================
  ============================
  ===========mmmm=============
  ============================
  """

// The shrimp starts in the top row, and the drawing is 28 columns wide.
fn from_the_top(water: Size, ground: Str) -> Text {
  "{late_shark}\n{mudflat(28, 1, 0)}{"{"~".repeat(28)}\n".repeat(water - 1)}{ground}"
}

test "beside a rock, or with nothing to dig, a film has the lookout and its whole mark"
    with scenarios {
  idle = from_the_top(8, "{"=".repeat(28)}\n".repeat(4))
  (drawing, rows, end) = if each(true, false) { (rock, 10, "1:33") } else { (idle[..], 12, "1:18") }
  with_tool(() => {
    write_file("scene", drawing)
    expect run_command("scene out --frames 60 --scale 10")
      == CommandResult { stdout: "{end} The burrow is finished.\n" }
    for number in 1..=60 {
      frame = saved_frame(number, 10)
      is_warned = 30 <= frame.read_strip(rows).seconds() <= 70
      expect (frame.has_alarm_mark(), frame.has_whole_alarm_mark()) == (is_warned, is_warned)
      expect not frame.pixels_of(lookout_yellow).is_empty()
    }
  })
}

test "a title labels the lookout at the seabed, though the shrimp starts in the top row"
    with scenarios {
  set_time_limit(120s)
  with_tool(() => {
    write_file("top", from_the_top(6, rock.lines()[7..].join("\n")))
    expect run_command("top out --screen 600x300 --frames 1") == CommandResult {
      stdout: "1:37 The burrow is finished.\n364 frames at scale 21, lasting 0:31.\n",
    }

    for number in 1..=60 {
      // The tank's corner is at 6, 27, and its seabed is six rows down.
      tank = saved_frame(number, 21).part(6, 27, 588, 210)
      fish = tank.pixels_of(lookout_yellow)
      expect fish.size > 300 and fish.all(pixel => 3 <= pixel.y / 21 < 6)

      label = tank.find_label("LOOKOUT") else panic("the lookout has no label")
      expect fish.any(pixel => pixel.distance(label.offset(22, 5)) < 3 * 21)
    }
  })
}

test "a film shows the predators that its script names, each in its own time" with scenarios {
  with_tool(() => {
    var seen = List<Predator>()
    for (time, frame) in film_three() {
      scripted: List<Predator> = match time {
        15..=35 => [:shark]
        180..=200 => [:barracuda]
        360..=380 => [:grouper]
        else => []
      }

      // As it arrives and leaves, it's beyond the glass.
      is_crossing = time is 18..=32 | 183..=197 | 363..=377
      shown = frame.predators()
      expect shown == scripted or (shown == [] and not is_crossing)
      seen.extend(shown)
    }

    seen.dedup()
    expect seen == [:shark, :barracuda, :grouper]
  })
}

test "a show's length is printed, and its diary is the film's" with scenarios {
  set_time_limit(120s)
  (options, frames, length) = each(("400x225 --frames 1", 564, "0:47"), ("480x200", 687, "0:58"))
  with_tool(() => {
    write_file("den", den)
    expect run_command("den film --frames 1")
      == CommandResult { stdout: "4:25 The burrow is finished.\n" }
    expect run_command("den show --screen {options}") == CommandResult {
      stdout: "4:25 The burrow is finished.\n{frames} frames at scale 14, lasting {length}.\n",
    }

    expect read_file("show/diary.txt") == read_file("film/diary.txt")
    expect read_file_bytes("show/frame-{frames.zero_pad(5)}.ppm") is not none
    expect read_file_bytes("show/frame-{(frames + 1).zero_pad(5)}.ppm") is none
  })
}

test "a show gives a long entry time for each of its captions" with scenarios {
  set_time_limit(120s)
  with_tool(() => {
    write_file("walled", walled())
    numbers = List.filled_by(24, index => "{index + 1}").join(", ")
    ending = "The shrimp has dug all that it can. Stones block every way to chambers {numbers}."
    expect run_command("walled out --screen 800x220 --frames 1")
      == CommandResult { stdout: "0:01 {ending}\n240 frames at scale 14, lasting 0:20.\n" }

    strips = List.filled_by(240, index => {
      saved_frame(index + 1, 14).part(0, 148, 800, 72).halved().read_strip().text()
    })

    told = ending.upper_ascii()
    (first, some(rest)) = told.cut_text(" 17,") else panic("it has no 17")
    expect strips[..60].all(words => words == "BURROW BEHIND GLASS")
    expect strips[60..180].all(words => words == first)
    expect strips[180..].all(words => words == "17,{rest}")
  })
}

test "a show that's refused costs no film" with scenarios {
  with_tool(() => {
    expect refusal(den, "--screen 400", 2).contains("must be like 1920x1080")
    expect refusal(den, "--screen 399x225", 2).contains("from 400x200 to 3840x2160")
    expect refusal(den, "--screen 400x225 --scale 16", 2)
      .contains("--scale can't be given with --screen")
    expect refusal(den, "--screen 3840x200", 2).contains("on a 3840x200 screen at any scale")
    expect refusal(mudflat(401, 1, 1), "--screen 400x225", 2).contains("at any scale")
    expect refusal(den, "--screen 400x225 --frames 99999", 2)
      .contains("frames, and 99,999 is the most")
  })
}

test "a bad title or name is a mistake, before any trouble with a show's size" with scenarios {
  options = each("--frames 1", "--screen 400x225 --frames 99999", "--screen 3840x200")
  with_tool(() => {
    expect refusal(den.replace("chamber 2", "chamber 3"), options, 1)
      .contains("line 2: the drawing has no")
    expect refusal(den.replace("home", "home?"), options, 1).contains("line 1: a title has")
  })
}

test "a show lasts as long as it's asked to, with the story and diary that it would have had"
    with scenarios {
  set_time_limit(120s)
  (film_frames, length, frames) = each((1, "1:00", 720), (1200, "1:10", 840))
  with_tool(() => {
    write_file("den", den)
    expect run_command("den film --frames 1").stdout == "4:25 The burrow is finished.\n"
    expect run_command("den out --screen 400x225 --frames {film_frames} --length {length}")
      == CommandResult {
        stdout: "4:25 The burrow is finished.\n{frames} frames at scale 14, lasting {length}.\n",
      }

    expect read_file("out/diary.txt") == read_file("film/diary.txt")
    expect read_file_bytes("out/frame-{frames.zero_pad(5)}.ppm") is not none
    expect read_file_bytes("out/frame-{(frames + 1).zero_pad(5)}.ppm") is none
  })
}

test "the length that a show already has changes none of its files" with scenarios {
  set_time_limit(120s)
  with_tool(() => {
    write_file("den", den)
    printed = CommandResult {
      stdout: "4:25 The burrow is finished.\n564 frames at scale 14, lasting 0:47.\n",
    }

    expect run_command("den plain --screen 400x225 --frames 1") == printed
    expect run_command("den out --screen 400x225 --frames 1 --length 0:47") == printed
    expect read_file("out/diary.txt") == read_file("plain/diary.txt")
    for number in 1..=565 {
      name = "frame-{number.zero_pad(5)}.ppm"
      expect read_file_bytes("out/{name}") == read_file_bytes("plain/{name}")
    }
  })
}

test "the limit on frames is on the show that's saved" with scenarios {
  set_time_limit(120s)
  with_tool(() => {
    nook = mudflat(16, 6, 1) + "=======mm=======\n================\n"
    expect refusal(nook, "--screen 400x200 --frames 99999", 2).contains("99,999 is the most")
    expect run_command("scene out --screen 400x200 --frames 99999 --length 0:00:45")
      == CommandResult {
        stdout: "0:21 The burrow is finished.\n540 frames at scale 18, lasting 0:45.\n",
      }
  })
}

test "a length that's refused costs no film" with scenarios {
  with_tool(() => {
    expect refusal(den, "--length 1:00", 2).contains("--length can only be given with --screen")
    for malformed in ["90", "1:60", "1:5", "3m", "24:00:00"] {
      expect refusal(den, "--screen 400x225 --length {malformed}", 2).contains("must be like 3:00")
    }

    expect refusal(den, "--screen 400x225 --length 2:18:54", 2)
      .contains("100,008 frames, and 99,999 is")
    expect refusal(den, "--screen 400x225 --length 23:59:59", 2).contains("1,036,788 frames")
    expect refusal(den, "--screen 400x225 --length 0:46", 2)
      .contains("needs at least 0:47 for its captions")
    expect refusal(den, "--screen 400x225 --length 0:00", 2)
      .contains("needs at least 0:47 for its captions")
  })
}

test "a mistake in the scene only comes before a length that can't be met" with scenarios {
  attic = den.replace("chamber 2 Nursery", "chamber 3 Attic")
  with_tool(() => {
    expect refusal(attic, "--screen 400x225 --length 2:18:54", 1).contains("line 2")
    expect refusal(attic, "--screen 400x225 --length 0:00", 1).contains("line 2")
    expect refusal(attic, "--screen 400x225 --length 90", 2).contains("must be like 3:00")
    expect refusal(attic, "--length 1:00", 2).contains("only be given with --screen")
  })
}

// The den's show at 400x225 has its tank at scale 14, and its strip 189 pixels down.
fn each_den_frame(options: Str, frames: Size, look: fn(Frame, Reading)) {
  write_file("den", den)
  expect run_command("den out --screen 400x225 {options}").stdout.contains("\n{frames} frames")
  for number in 1..=frames {
    frame = saved_frame(number, 14)
    expect frame.size() == (400, 225)
    look(frame.part(0, 0, 400, 189), frame.part(0, 189, 400, 36).read_strip())
  }
}

// Checks that the saved frames give the title and then the saved diary. Returns how many frames
// each caption has, and how many it needs.
fn read_den_captions(options: Str, frames: Size) -> (List<Int>, List<Int>) {
  var shown = List<(Text, Text)>(), counts = List<Int>()
  each_den_frame(options, frames, (_, reading) => {
    words = reading.text()
    if shown.last()?.1 != words {
      shown.push((reading.clock(), words))
      counts.push(0)
    }

    counts[counts.size - 1] += 1
  })

  var told: List<(Text, Text)> = [("0:00", "A SHRIMP'S FIRST HOME")]
  for line in (read_file("out/diary.txt") else panic("there's no diary")).lines() {
    if line.trim().cut_text("  ") is (clock, some(sentence)) and clock.has(':') {
      told.push((clock, sentence.upper_ascii()))
    }
  }

  expect shown == told and told.size > 10
  needs = List.filled_by(told.size, index => {
    least = if index == 0 or index == told.size - 1 { 60 } else { 24 }
    max(4 * told[index].1.split(' ').count(), least)
  })

  (counts, needs)
}

test "a show's saved frames give each entry of the saved diary, with time to read it"
    with scenarios {
  set_time_limit(120s)
  with_tool(() => {
    (counts, needs) = read_den_captions("--frames 1", 564)
    expect counts == needs
  })
}

test "a show that's cut almost to its needs still gives each entry time to be read" with scenarios {
  set_time_limit(120s)
  with_tool(() => {
    (counts, needs) = read_den_captions("--frames 1200 --length 0:48", 576)
    for index, need in needs { expect counts[index] >= need }
  })
}

// The middle of the cell that a caption names, in the pixels of the den's show.
fn named_pixel(words: Str) -> Spot? {
  (column, row) = (try words.cut_text("COLUMN ").1).trim_suffix(".").cut_text(", ROW ")
  Spot { x: 4 + 14 * try column.to_int() - 7, y: 17 + 14 * try (try row).to_int() - 7 }
}

test "a show's frame is the tank at the time on its clock, under its labels and ring"
    with scenarios {
  set_time_limit(300s)
  (options, frames) = each(("--frames 1", 564), ("--frames 1 --length 0:50", 600))
  with_tool(() => {
    var story = Story.new(scene.parse(den), 1), camera = Camera.new(14, story.tank)
    var previous_stage: Frame? = none, rings = 0, loads = Set<Int>()
    each_den_frame(options, frames, (stage, reading) => {
      // The story only goes forward, so it would end without meeting a clock that went back.
      clock = reading.clock()
      while diary.clock(story.time) != clock and story.ending is none {
        camera.play_until(edit story, story.time + 1)
      }

      load = story.tank.load.size
      expect reading.status
        == "{diary.clock(story.time)}    SAND 14  MUD 123  STONE 3  CARRYING {load}"
      loads.add(load)

      // The water sways even while the clock stands still.
      if previous_stage is some(earlier) { expect not stage.differences(earlier).is_empty() }
      previous_stage = stage

      var marked = List<(Spot, Spot)>()
      for text in ["1", "2 NURSERY", "SAND", "MUD", "STONE", "SHRIMP", "LOOKOUT"] {
        found = stage.find_label(text)
        expect (found is not none)
          == (text[0].is_digit() or reading.lines[0] == "A SHRIMP'S FIRST HOME")
        if found is some(corner) {
          marked.push((corner.offset(-24, -24), corner.offset(6 * text.size + 27, 35)))
        }
      }

      if named_pixel(reading.text()) is some(center) {
        around = [
          center.offset(-16, 0),
          center.offset(15, 0),
          center.offset(0, 15),
          center.offset(0, -16),
        ]
        expect around.count(spot => stage.has_color(spot, label_cream)) >= 2
        marked.push((center.offset(-19, -19), center.offset(19, 19)))
        rings += 1
      }

      // All else is what a film's camera would see, on the strip's color.
      var plain = Canvas(400, 189, 1.0)
      for edit pixel in plain.pixels { pixel = canvas.color(strip_blue) }
      var tank = camera.scenery(story)
      camera.finish(edit tank, story)
      plain.paste(tank, 4, 17)
      for Spot { x, y } in stage.differences(Frame.from_ppm(plain.to_ppm(), 14)) {
        expect marked.any(((low, high)) => low.x <= x < high.x and low.y <= y < high.y)
      }
    })

    expect story.ending is not none and rings >= 24 and loads.size == 4
  })
}
