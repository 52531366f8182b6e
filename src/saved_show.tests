// A saved show: how long it lasts, what its captions say and what its frames picture.
import server/scenarios { CommandResult, read_file, read_file_bytes, run_command, write_file }
import ./canvas { Canvas }
import ./diary
import ./drawings { den, from_the_top, mudflat, rock, walled }
import ./frames { Frame, Reading, label_cream, lookout_yellow, strip_blue }
import ./grid { Spot }
import ./main { saved_frame, with_tool }
import ./picture { Camera }
import ./scene
import ./story { Story }

test "a show's length is printed, and its diary is the film's" with scenarios {
  set_time_limit(120s)
  (options, frames, length) = each(("400x225 --frames 1", 564, "0:47"), ("480x200", 687, "0:58"))
  with_tool(() => {
    write_file("den", den)
    expect run_command("den film --frames 1")
      == CommandResult { stdout: "4:25 The burrow is finished.\n" }
    expect run_command("den show --screen {options}") == CommandResult {
      stdout: "4:25 The burrow is finished.\n{frames} frames at scale 14, lasting {length}.\n",
    }

    expect read_file("show/diary.txt") == read_file("film/diary.txt")
    expect read_file_bytes("show/frame-{frames.zero_pad(5)}.ppm") is not none
    expect read_file_bytes("show/frame-{(frames + 1).zero_pad(5)}.ppm") is none
  })
}

test "a show lasts as long as it's asked to, with the story and diary that it would have had"
    with scenarios {
  set_time_limit(120s)
  (film_frames, length, frames) = each((1, "1:00", 720), (1200, "1:10", 840))
  with_tool(() => {
    write_file("den", den)
    expect run_command("den film --frames 1").stdout == "4:25 The burrow is finished.\n"
    expect run_command("den out --screen 400x225 --frames {film_frames} --length {length}")
      == CommandResult {
        stdout: "4:25 The burrow is finished.\n{frames} frames at scale 14, lasting {length}.\n",
      }

    expect read_file("out/diary.txt") == read_file("film/diary.txt")
    expect read_file_bytes("out/frame-{frames.zero_pad(5)}.ppm") is not none
    expect read_file_bytes("out/frame-{(frames + 1).zero_pad(5)}.ppm") is none
  })
}

test "the length that a show already has changes none of its files" with scenarios {
  set_time_limit(120s)
  with_tool(() => {
    write_file("den", den)
    printed = CommandResult {
      stdout: "4:25 The burrow is finished.\n564 frames at scale 14, lasting 0:47.\n",
    }

    expect run_command("den plain --screen 400x225 --frames 1") == printed
    expect run_command("den out --screen 400x225 --frames 1 --length 0:47") == printed
    expect read_file("out/diary.txt") == read_file("plain/diary.txt")
    for number in 1..=565 {
      name = "frame-{number.zero_pad(5)}.ppm"
      expect read_file_bytes("out/{name}") == read_file_bytes("plain/{name}")
    }
  })
}

// The den's show at 400x225 has its tank at scale 14, and its strip 189 pixels down.
fn each_den_frame(options: Str, frames: Size, look: fn(Frame, Reading)) {
  write_file("den", den)
  expect run_command("den out --screen 400x225 {options}").stdout.contains("\n{frames} frames")
  for number in 1..=frames {
    frame = saved_frame(number, 14)
    expect frame.size() == (400, 225)
    look(frame.part(0, 0, 400, 189), frame.part(0, 189, 400, 36).read_strip())
  }
}

// Checks that the saved frames give the title and then the saved diary. Returns how many frames
// each caption has, and how many it needs.
fn read_den_captions(options: Str, frames: Size) -> (List<Int>, List<Int>) {
  var shown = List<(Text, Text)>(), counts = List<Int>()
  each_den_frame(options, frames, (_, reading) => {
    words = reading.text()
    if shown.last()?.1 != words {
      shown.push((reading.clock(), words))
      counts.push(0)
    }

    counts[counts.size - 1] += 1
  })

  var told: List<(Text, Text)> = [("0:00", "A SHRIMP'S FIRST HOME")]
  for line in (read_file("out/diary.txt") else panic("there's no diary")).lines() {
    if line.trim().cut_text("  ") is (clock, some(sentence)) and clock.has(':') {
      told.push((clock, sentence.upper_ascii()))
    }
  }

  expect shown == told and told.size > 10
  needs = List.filled_by(told.size, index => {
    least = if index == 0 or index == told.size - 1 { 60 } else { 24 }
    max(4 * told[index].1.split(' ').count(), least)
  })

  (counts, needs)
}

test "a show's saved frames give each entry of the saved diary, with time to read it"
    with scenarios {
  set_time_limit(120s)
  with_tool(() => {
    (counts, needs) = read_den_captions("--frames 1", 564)
    expect counts == needs
  })
}

test "a show that's cut almost to its needs still gives each entry time to be read" with scenarios {
  set_time_limit(120s)
  with_tool(() => {
    (counts, needs) = read_den_captions("--frames 1200 --length 0:48", 576)
    for index, need in needs { expect counts[index] >= need }
  })
}

test "a show gives a long entry time for each of its captions" with scenarios {
  set_time_limit(120s)
  with_tool(() => {
    write_file("walled", walled())
    numbers = List.filled_by(24, index => "{index + 1}").join(", ")
    ending = "The shrimp has dug all that it can. Stones block every way to chambers {numbers}."
    expect run_command("walled out --screen 800x220 --frames 1")
      == CommandResult { stdout: "0:01 {ending}\n240 frames at scale 14, lasting 0:20.\n" }

    strips = List.filled_by(240, index => {
      saved_frame(index + 1, 14).part(0, 148, 800, 72).halved().read_strip().text()
    })

    told = ending.upper_ascii()
    (first, some(rest)) = told.cut_text(" 17,") else panic("it has no 17")
    expect strips[..60].all(words => words == "BURROW BEHIND GLASS")
    expect strips[60..180].all(words => words == first)
    expect strips[180..].all(words => words == "17,{rest}")
  })
}

// The middle of the cell that a caption names, in the pixels of the den's show.
fn named_pixel(words: Str) -> Spot? {
  (column, row) = (try words.cut_text("COLUMN ").1).trim_suffix(".").cut_text(", ROW ")
  Spot { x: 4 + 14 * try column.to_int() - 7, y: 17 + 14 * try (try row).to_int() - 7 }
}

test "a show's frame is the tank at the time on its clock, under its labels and ring"
    with scenarios {
  set_time_limit(300s)
  (options, frames) = each(("--frames 1", 564), ("--frames 1 --length 0:50", 600))
  with_tool(() => {
    var story = Story.new(scene.parse(den), 1), camera = Camera.new(14, story.tank)
    var previous_stage: Frame? = none, rings = 0, loads = Set<Int>()
    each_den_frame(options, frames, (stage, reading) => {
      // The story only goes forward, so it would end without meeting a clock that went back.
      clock = reading.clock()
      while diary.clock(story.time) != clock and story.ending is none {
        camera.play_until(edit story, story.time + 1)
      }

      load = story.tank.load.size
      expect reading.status
        == "{diary.clock(story.time)}    SAND 14  MUD 123  STONE 3  CARRYING {load}"
      loads.add(load)

      // The water sways even while the clock stands still.
      if previous_stage is some(earlier) { expect not stage.differences(earlier).is_empty() }
      previous_stage = stage

      var marked = List<(Spot, Spot)>()
      for text in ["1", "2 NURSERY", "SAND", "MUD", "STONE", "SHRIMP", "LOOKOUT"] {
        found = stage.find_label(text)
        expect (found is not none)
          == (text[0].is_digit() or reading.lines[0] == "A SHRIMP'S FIRST HOME")
        if found is some(corner) {
          marked.push((corner.offset(-24, -24), corner.offset(6 * text.size + 27, 35)))
        }
      }

      if named_pixel(reading.text()) is some(center) {
        around = [
          center.offset(-16, 0),
          center.offset(15, 0),
          center.offset(0, 15),
          center.offset(0, -16),
        ]
        expect around.count(spot => stage.has_color(spot, label_cream)) >= 2
        marked.push((center.offset(-19, -19), center.offset(19, 19)))
        rings += 1
      }

      // All else is what a film's camera would see, on the strip's color.
      var plain = Canvas(400, 189, 1.0)
      for edit pixel in plain.pixels { pixel = canvas.color(strip_blue) }
      var tank = camera.scenery(story)
      camera.finish(edit tank, story)
      plain.paste(tank, 4, 17)
      for Spot { x, y } in stage.differences(Frame.from_ppm(plain.to_ppm(), 14)) {
        expect marked.any(((low, high)) => low.x <= x < high.x and low.y <= y < high.y)
      }
    })

    expect story.ending is not none and rings >= 24 and loads.size == 4
  })
}

// The test above gets its picture from the camera too, so it can't tell what the camera leaves out.
test "each frame draws as many grains in the shrimp's claws as its strip says" with scenarios {
  set_time_limit(120s)
  shaft = "{"=".repeat(13)}m{"=".repeat(14)}\n"
  with_tool(() => {
    write_file("load", mudflat(28, 6, 0) + shaft.repeat(3) + "=".repeat(28))
    expect run_command("load out --screen 448x200 --frames 1") == CommandResult {
      stdout: "0:21 The burrow is finished.\n276 frames at scale 16, lasting 0:23.\n",
    }

    for number in 1..=276 {
      grains = match number {
        105..=148 | 192..=194 => 1
        149..=160 | 185..=191 => 2
        161..=184 => 3
        else => 0
      }

      frame = saved_frame(number, 16)
      said = frame.part(0, 164, 448, 36).read_strip().carrying()
      expect (number, frame.count_carried_mud(), said) == (number, grains, grains)
    }
  })
}

test "a title labels the lookout at the seabed, though the shrimp starts in the top row"
    with scenarios {
  set_time_limit(120s)
  with_tool(() => {
    write_file("top", from_the_top(6, rock.lines()[7..].join("\n")))
    expect run_command("top out --screen 600x300 --frames 1") == CommandResult {
      stdout: "1:37 The burrow is finished.\n364 frames at scale 21, lasting 0:31.\n",
    }

    for number in 1..=60 {
      // The tank's corner is at 6, 27, and its seabed is six rows down.
      tank = saved_frame(number, 21).part(6, 27, 588, 210)
      fish = tank.pixels_of(lookout_yellow)
      expect fish.size > 300 and fish.all(pixel => 3 <= pixel.y / 21 < 6)

      label = tank.find_label("LOOKOUT") else panic("the lookout has no label")
      expect fish.any(pixel => pixel.distance(label.offset(22, 5)) < 3 * 21)
    }
  })
}
