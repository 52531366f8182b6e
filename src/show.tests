import ./drawings { scene_of }
import ./frames { Frame }
import ./scene

const shrimp_red = 0xf2542d

test "in a tank too small to get out of its way, labels and the ring are behind the shrimp" {
  set_time_limit(120s)
  drawn = scene.parse("chamber 1 Twenty letters long!\n~@~\n.m#")
  show = Show.new(drawn, 1, 1, Screen { width: 400, height: 300 })
  Stage { left, top, scale, .. } = show.stage
  times = show.shots.flat_map(shot => shot.times)
  var story = Story.new(drawn, 1), camera = Camera.new(scale, story.tank)
  _ = show.shoot((number, frame) => {
    camera.play_until(edit story, times[number - 1])
    var alone = Canvas(3 * scale, 2 * scale, F32(scale))
    camera.finish(edit alone, story)
    shell = Frame.from_ppm(alone.to_ppm(), scale).pixels_of(shrimp_red)
    shown = Frame.from_ppm(frame.to_ppm(), scale)
    expect shell.size > 1000
      and shell.all(spot => shown.has_color(spot.offset(left, top), shrimp_red))
  })
}

test "a show may have 99,999 frames, and no more" {
  (drawn, display) = (scene_of("@"), Screen { width: 400, height: 200 })
  var longest = 0, shortest_refused = Int.max_value()
  for film_frames in 99_900..=99_999 {
    show = Show.new(drawn, 1, film_frames, display) catch :too_long(frames) {
      shortest_refused = min(shortest_refused, frames)
      continue
    }

    longest = max(longest, show.frame_count())
  }

  expect longest == 99_999 and shortest_refused == 100_000
}

test "a show's length is rounded up to a second" {
  (drawn, display) = (scene_of("@"), Screen { width: 400, height: 200 })
  expect Show.new(drawn, 1, 1, display).summary() == "120 frames at scale 164, lasting 0:10."

  // Nothing happens in this story, so all of the film but its last frame is at 0:00.
  expect Show.new(drawn, 1, 62, display).summary() == "121 frames at scale 164, lasting 0:11."
  expect Show.new(drawn, 1, 43_141, display).summary()
    == "43200 frames at scale 164, lasting 1:00:00."
}
