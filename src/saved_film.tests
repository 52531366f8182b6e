// What a film's saved frames show.
import server/scenarios { CommandResult, run_command, write_file }
import ./diary
import ./drawings { from_the_top, mudflat, rock, shark_bank, three_predators }
import ./frames { Frame, Look, alarm_red, lookout_yellow }
import ./grid { Spot }
import ./lookout { Predator }
import ./main { saved_frame, with_tool }
import ./scene
import ./story { Story }
import ./tank { Tank }

fn look_of(tank: Tank, spot: Spot) -> Look {
  match tank.cells.at(spot) {
    :water => if tank.is_outside(spot) { :sea } else { :hollow }
    :sand | :packed_sand => :sand
    :mud | :mud_pellet => :mud
    :stone => :stone
  }
}

// Whether the shrimp, the lookout or a predator may be drawn in front of a cell.
fn is_behind_animal(story: Story, spot: Spot) -> Bool {
  (shrimp, entrance) = (story.tank.shrimp, story.plan.entrance else story.plan.start)
  max((spot.x - shrimp.x).abs(), (spot.y - shrimp.y).abs()) <= 1
    or (0 <= spot.x - entrance.x <= 3 and spot.y <= entrance.y and story.tank.is_outside(spot))
    or (story.tank.is_warned and spot.y < 5)
}

test "each saved frame shows the ground, counts and news of the time on its clock" with scenarios {
  with_tool(() => {
    write_file("scene", shark_bank)
    expect run_command("scene out --frames 12 --scale 12").stdout.starts_with("8:59 ")

    var story = Story.new(scene.parse(shark_bank), 1), clocks = List<Text>()
    for number in 1..=12 {
      frame = saved_frame(number, 12)
      reading = frame.read_strip(12)
      clock = reading.clock()
      while diary.clock(story.time) != clock and story.ending is none { story.tick() }
      clocks.push(clock)

      expect reading.status
        == "{clock}    SAND 81  MUD 84  STONE 3  CARRYING {story.tank.load.size}"
      if story.entries.last() is some(latest) {
        expect reading.text().contains(latest.event.sentence().upper_ascii())
      }

      in_view = story.tank.cells.spots().filter(spot => not is_behind_animal(story, spot))
      expect in_view.filter(spot => frame.look_at(spot) != look_of(story.tank, spot)) == []
    }

    expect clocks[0] == "0:00" and clocks[11] == "8:59" and Set.of(clocks).size == 12
  })
}

// A film of `three_predators`, with the time of each frame.
fn film_three() -> List<(Int, Frame)> {
  write_file("scene", three_predators)
  expect run_command("scene out --frames 60 --scale 6")
    == CommandResult { stdout: "12:14 The burrow is finished.\n" }
  List.filled_by(60, index => {
    frame = saved_frame(index + 1, 6)
    (frame.read_strip(12).seconds(), frame)
  })
}

test "a film shows the predators that its script names, each in its own time" with scenarios {
  with_tool(() => {
    var seen = List<Predator>()
    for (time, frame) in film_three() {
      scripted: List<Predator> = match time {
        15..=35 => [:shark]
        180..=200 => [:barracuda]
        360..=380 => [:grouper]
        else => []
      }

      // As it arrives and leaves, it's beyond the glass.
      is_crossing = time is 18..=32 | 183..=197 | 363..=377
      shown = frame.predators()
      expect shown == scripted or (shown == [] and not is_crossing)
      seen.extend(shown)
    }

    seen.dedup()
    expect seen == [:shark, :barracuda, :grouper]
  })
}

test "a saved frame has the alarm mark exactly when the warning is on" with scenarios {
  with_tool(() => {
    for (time, frame) in film_three() {
      expect frame.has_alarm_mark() == (time is 1..=35 | 160..=200 | 340..=380)
    }
  })
}

const edge = """
  predator shark at 0:40 for 0:20 from left
  ~~~~~~~~~~~~~~~~~~~~~~~~~~~~
  ~~~~~~~~~~~~~~~~~~~~~~~~~~~~
  ~~~~~~~~~~~~~~~~~~~~~~~~~~~~
  ~~~~~~~~~~~~~~~~~~~~~~~~~~~~
  ~~~~~~~~~~~~~~~~~~~~~~~~~~~~
  ~~~~~~~~~~~~~~~~~~~~~~~~~~~@
  ============================
  ============================
  ============================
  =======================mmmm=
  ============================
  """

test "the lookout and its mark are to the left of an entrance in the last column" with scenarios {
  with_tool(() => {
    write_file("scene", edge)
    expect run_command("scene out --frames 20 --scale 8")
      == CommandResult { stdout: "2:01 The burrow is finished.\n" }

    var marked_columns = Set<Int>()
    for number in 1..=20 {
      frame = saved_frame(number, 8)
      fish_columns = frame.pixels_of(lookout_yellow).map(pixel => pixel.x / 8)
      expect fish_columns.has(25) and fish_columns.has(26)
      marked_columns.extend(frame.pixels_of(alarm_red).map(pixel => pixel.x / 8))
    }

    expect marked_columns == Set.of([26, 27])
  })
}

test "beside a rock, or with nothing to dig, a film has the lookout and its whole mark"
    with scenarios {
  idle = from_the_top(8, "{"=".repeat(28)}\n".repeat(4))
  (drawing, rows, end) = if each(true, false) { (rock, 10, "1:33") } else { (idle[..], 12, "1:18") }
  with_tool(() => {
    write_file("scene", drawing)
    expect run_command("scene out --frames 60 --scale 10")
      == CommandResult { stdout: "{end} The burrow is finished.\n" }
    for number in 1..=60 {
      frame = saved_frame(number, 10)
      is_warned = 30 <= frame.read_strip(rows).seconds() <= 70
      expect (frame.has_alarm_mark(), frame.has_whole_alarm_mark()) == (is_warned, is_warned)
      expect not frame.pixels_of(lookout_yellow).is_empty()
    }
  })
}

test "under four rows of water the lookout goes by the @, so its mark is above the picture"
    with scenarios {
  (water, mud) = ("{"~".repeat(28)}\n", "{"=".repeat(28)}\n")
  low =
    "predator shark at 0:30 for 0:10 from left\n{mudflat(28, 2, 0)}{water.repeat(2)}{mud.repeat(3)}"
  with_tool(() => {
    write_file("low", low)
    expect run_command("low out --frames 12")
      == CommandResult { stdout: "0:48 The burrow is finished.\n" }
    saved = List.filled_by(12, index => saved_frame(index + 1, 16))
    expect saved.any(frame => 10 <= frame.read_strip(7).seconds() <= 40)
    for frame in saved {
      fish = frame.pixels_of(lookout_yellow)
      expect fish.all(pixel => pixel.y < 16) and not frame.has_alarm_mark()
      if frame.read_strip(7).seconds() is 10..=40 { expect not fish.is_empty() }
    }
  })
}
