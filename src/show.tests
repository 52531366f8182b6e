import ./drawings { den, lagoon, scene_of }
import ./frames { Frame }
import ./lookout { Seconds }
import ./scene

const shrimp_red = 0xf2542d

test "in a tank too small to get out of its way, labels and the ring are behind the shrimp" {
  set_time_limit(120s)
  drawn = scene.parse("chamber 1 Twenty letters long!\n~@~\n.m#")
  show = Show.new(drawn, 1, 1, Screen { width: 400, height: 300 })
  Stage { left, top, scale, .. } = show.stage
  times = show.shots.flat_map(shot => shot.times)
  var story = Story.new(drawn, 1), camera = Camera.new(scale, story.tank)
  _ = show.shoot((number, frame) => {
    camera.play_until(edit story, times[number - 1])
    var alone = Canvas(3 * scale, 2 * scale, F32(scale))
    camera.finish(edit alone, story)
    shell = Frame.from_ppm(alone.to_ppm(), scale).pixels_of(shrimp_red)
    shown = Frame.from_ppm(frame.to_ppm(), scale)
    expect shell.size > 1000
      and shell.all(spot => shown.has_color(spot.offset(left, top), shrimp_red))
  })
}

test "a show may have 99,999 frames, and no more" {
  (drawn, display) = (scene_of("@"), Screen { width: 400, height: 200 })
  var longest = 0, shortest_refused = Int.max_value()
  for film_frames in 99_900..=99_999 {
    show = Show.new(drawn, 1, film_frames, display) catch :too_long(frames) {
      shortest_refused = min(shortest_refused, frames)
      continue
    }

    longest = max(longest, show.frame_count())
  }

  expect longest == 99_999 and shortest_refused == 100_000
}

test "a show's length is rounded up to a second" {
  (drawn, display) = (scene_of("@"), Screen { width: 400, height: 200 })
  expect Show.new(drawn, 1, 1, display).summary() == "120 frames at scale 164, lasting 0:10."

  // Nothing happens in this story, so all of the film but its last frame is at 0:00.
  expect Show.new(drawn, 1, 62, display).summary() == "121 frames at scale 164, lasting 0:11."
  expect Show.new(drawn, 1, 43_141, display).summary()
    == "43200 frames at scale 164, lasting 1:00:00."
}

fn den_show(film_frames: film.FrameCount, seconds: Seconds) -> Show {
  Show.new(scene.parse(den), 1, film_frames, Screen { width: 400, height: 225 }, Length { seconds })
}

fn Show.counts(self) -> List<Size> { @shots.map(shot => shot.times.size) }

expect den_show(1, 60).counts()[..4] == [76, 56, 41, 41]
expect den_show(1200, 70).counts()[..7] == [60, 44, 80, 80, 40, 81, 81]

test "the shortest length leaves each caption just what it needs" {
  film_frames = each(1, 360, 99_999)
  expect den_show(film_frames, 47).counts() == den_show(1, 47).counts()
  expect den_show(film_frames, 46) fails :too_short(47)
}

test "the longest length is 2:18:53" {
  film_frames = each(1, 99_999)
  expect den_show(film_frames, 8333).summary() == "99996 frames at scale 14, lasting 2:18:53."
  expect den_show(film_frames, 8334) fails :too_long(100_008)
}

test "the lagoon's show fits a slot of 3:00" {
  display = Screen { width: 1920, height: 1080 }
  expect Show.new(scene.parse(lagoon), 1, 360, display, Length { seconds: 180 }).summary()
    == "2160 frames at scale 32, lasting 3:00."
}
