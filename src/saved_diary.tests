// What the saved diary says.
import server/scenarios { CommandResult, read_file, run_command, write_file }
import ./drawings { heap, lagoon, sandbank, shark_bank, three_predators }
import ./main { with_tool }

// Runs a scene whose burrow is finished at `end`, and returns its diary's lines that have `words`.
fn diary_lines(drawing: Str, end: Str, words: Str, seed: Int = 1) -> List<Text> {
  var written = ""
  with_tool(() => {
    write_file("scene", drawing)
    expect run_command("scene out --frames 1 --scale 1 --seed {seed}")
      == CommandResult { stdout: "{end} The burrow is finished.\n" }
    written = read_file("out/diary.txt") else panic("there's no diary")
  })

  written.lines().filter(line => line.contains(words)).map(line => "{line.trim_start()}")
}

const mound = """
  ~~~~~~~~~~~~~~~~~~~~~~~~~~~~
  ~~~~~~~~~~~~~~~~~~~~~~~~~~~~
  ~~~~~~~~~~~~~~~~~~~~~~~~~~~~
  ~~~~~~~~~~~~~~~~~~~~~~~~~~~~
  ~~~~~~~~~~~~~@~~~~~~~~~~~~~~
  ~~~~~~~~~~~~~...............
  ............................
  ............................
  ============================
  ===========mmmmm============
  ============================
  """

test "ground is broken once, even if the first hole becomes open water" with scenarios {
  expect diary_lines(mound, "1:22", "breaks ground")
    == ["0:01  It breaks ground at column 14, row 6."]
}

test "a chamber whose sand drains away is called dug, and then cut off" with scenarios {
  cave = "~~~~~~~~\n~~~~~~~~\n~~~~@~~~\n========\n========\n====s===\n====~===\n"
  expect diary_lines(cave, "0:21", "Chamber 1") == [
    "0:01  Chamber 1 is dug.",
    "0:10  Chamber 1 is cut off, so the shrimp plans a tunnel of 1 cell.",
  ]
}

test "the way is only called blocked if the shrimp is shut in" with scenarios {
  expect diary_lines(lagoon, "51:49", "wriggles")
    .has("1:03  The way is blocked, so the shrimp wriggles through, passing grains behind it.")

  // Here the shrimp could have gone around.
  expect diary_lines(lagoon, "59:34", "wriggles", seed: 720)
    .has("19:52  The shrimp wriggles through the ground, passing grains behind it.")
}

test "a grain that rolls into the burrow twice is counted once" with scenarios {
  expect diary_lines(lagoon, "51:49", "falls").has("13:30  Sand falls into the burrow: 2 grains.")
  expect diary_lines(lagoon, "1:03:30", "falls", seed: 12)
    .has("16:18  Sand falls into the burrow: 2 grains.")
  expect diary_lines(lagoon, "57:16", "falls", seed: 7)
    .has("20:44  Sand falls into the burrow: 4 grains.")
}

test "a fall with any sand that was never tipped is told as sand" with scenarios {
  falls = diary_lines(lagoon, "1:03:30", "falls", seed: 12)
  expect falls.has("3:09  Sand falls into the burrow: 1 grain.")
  expect falls.has("15:19  Sand falls into the burrow: 3 grains.")
  expect falls.has("18:39  Sand falls into the burrow: 4 grains.")
  expect diary_lines(lagoon, "57:59", "falls", seed: 4)
    .has("20:28  Sand falls into the burrow: 7 grains.")
  expect diary_lines(shark_bank, "9:05", "falls", seed: 10)
    .has("2:23  Sand falls into the burrow: 1 grain.")
}

test "a load that slides back in is told as spoil" with scenarios {
  expect diary_lines(lagoon, "51:49", "Spoil")
    .has("36:28  Spoil slides back down the entrance: 3 grains.")
  expect diary_lines(shark_bank, "8:59", "Spoil")
    .has("2:51  Spoil slides back down the entrance: 3 grains.")
}

test "an alarm says where the shrimp was" with scenarios {
  expect diary_lines(three_predators, "12:14", "Alarm!") == [
    "0:01  Alarm! The lookout spots a shark. The shrimp runs for cover.",
    "2:40  Alarm! The lookout spots a barracuda. The shrimp stays inside.",
    "5:40  Alarm! The lookout spots a grouper. The shrimp stays inside.",
  ]
}

test "a predator that comes during another's warning gets its own alarm" with scenarios {
  script = """
    predator grouper at 2:00 for 0:40 from left
    predator shark at 2:30 for 0:40 from right
    """
  expect diary_lines("{script}\n{sandbank}", "10:20", "lookout") == [
    "1:40  Alarm! The lookout spots a grouper. The shrimp stays inside.",
    "2:10  Alarm! The lookout spots a shark. The shrimp stays inside.",
    "3:11  The lookout gives the all-clear.",
  ]
}

test "alarms start at 0:01, and those of one second go in the script's order" with scenarios {
  script = """
    predator barracuda at 0:20 for 0:10 from left
    predator shark at 0:05 for 0:10 from right
    predator grouper at 0:51 for 0:10 from left
    """
  expect diary_lines("{script}\n{sandbank}", "9:46", "lookout") == [
    "0:01  Alarm! The lookout spots a barracuda. The shrimp runs for cover.",
    "0:01  Alarm! The lookout spots a shark. The shrimp runs for cover.",
    "0:31  Alarm! The lookout spots a grouper. The shrimp stays inside.",
    "1:02  The lookout gives the all-clear.",
  ]
}

test "an all-clear and a fall in one second share their entry for planning again" with scenarios {
  expect diary_lines(three_predators, "12:14", " 6:21 ") == [
    "6:21  The lookout gives the all-clear.",
    "6:21  The shrimp plans again, and keeps to its route.",
    "6:21  Sand falls into the burrow: 4 grains.",
  ]

  expect diary_lines(three_predators, "12:14", "plans again").map(line => line.cut(' ').0)
    == ["0:36", "0:45", "6:21"]
}

test "a shrimp that gives up doesn't blame the sand, which may be at rest" with scenarios {
  with_tool(() => {
    write_file("heap", heap)
    ending = "The shrimp gives up, since its digging no longer makes the burrow larger."
    expect run_command("heap out --frames 1 --scale 1")
      == CommandResult { stdout: "28:58 {ending}\n" }
    written = read_file("out/diary.txt") else panic("there's no diary")
    expect written.contains(
      "24:13  Repairs are done, with 1 grain carried back out.\n  28:58  {ending}\n"
    )
  })
}

test "a load that there's no room for is still counted at the end" with scenarios {
  with_tool(() => {
    write_file("well", "@\n=\nm\nm\nm\n")
    expect run_command("well out --frames 1") == CommandResult {
      stdout: "0:06 The shrimp stops, since there's no room outside for more spoil.\n",
    }

    expect read_file("out/diary.txt")?.contains("\nmud          4           4\n") == true
  })
}
