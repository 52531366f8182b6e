// A story's frames for visitors to read, all of one size, with one caption at a time.
import ./canvas { Canvas }
import ./caption
import ./diary
import ./film
import ./grid { Spot }
import ./labels { Labels }
import ./pace { Shot }
import ./picture { Camera }
import ./ring { Ring }
import ./scene { Scene }
import ./screen { Screen, Stage }
import ./slot { Length }
import ./story { Story }
import ./palette
import ./strip

pub type Show { scene: Scene, seed: Int, stage: Stage, shots: List<Shot>, visited: Set<Spot> }
  // A show that's too long or too large can't be made, so it can't be saved.
  claim @shots.sum(shot => shot.times.size) <= 99_999 and picture.fits(@scene.cells, @stage.scale)
  claim pace.go_forward(@shots)

pub spec fn Show.lasts(self, length: Length) -> Bool {
  @shots.sum(shot => shot.times.size) == 12 * length.seconds
}

pub type Refusal = tank_too_large | too_long(frames: Int) | too_short(least_seconds: Size)

// Works out every frame's time and caption, so that a show can be refused before any is saved.
pub fn Show.new(
  scene: Scene,
  seed: Int,
  film_frames: film.FrameCount,
  screen: Screen,
  length: Length? = none,
) -> Show {
  claim if succeeds and length is some(wanted) { result.lasts(wanted) }

  scale = screen.scale_for(scene.cells) else fail Refusal.tank_too_large
  rehearsal = film.rehearse(scene, seed)
  captions = caption.for_show(scene.title, rehearsal.entries, screen.width)
  var counts = pace.counts(captions, rehearsal.totals, film_frames)
  if length is some(wanted) {
    counts = slot.fit_length(counts, pace.needs(captions), wanted) catch e {
      fail Refusal.too_short(e.least_seconds)
    }
  }

  shots = pace.shots(captions, rehearsal.totals, counts)
  count = shots.sum(shot => shot.times.size)
  if film.FrameCount.of(count) is none { fail Refusal.too_long(count) }
  Show { scene, seed, stage: screen.stage(scene.cells, scale), shots, visited: rehearsal.visited }
}

fn Show.frame_count(self) -> Int { @shots.sum(shot => shot.times.size) }

pub fn Show.summary(self) -> Text {
  length = diary.clock(slot.seconds_for(@frame_count()))
  "{@frame_count()} frames at scale {@stage.scale}, lasting {length}."
}

// Passes each frame to `save` with its number, which counts from 1, and returns the ended story.
pub fn Show.shoot<E>(self, save: fn(Int, Canvas) fails E) -> Story uses nothing {
  // The story is never past a frame's time, so it's pictured at just that second.
  claim before Camera.play_until(_, told, time) { told.time <= time }

  var story = Story.new(@scene, @seed), camera = Camera.new(@stage.scale, story.tank), number = 0
  usual_labels = Labels.new(@scene, story, @visited, @stage)
  for index, shot in @shots {
    invariant index == @shots.size or story.time <= @shots[index].caption.time

    ring = shot.caption.spot.map(spot => Ring.around(spot, @stage))

    // A label that has stepped aside goes back when the caption changes.
    var labels = copy usual_labels
    for done, time in shot.times {
      invariant story.time <= shot.times[max(done - 1, 0)]

      camera.play_until(edit story, time)
      if index == 0 { labels = usual_labels.with_key(story) }
      labels.make_way(story, ring)
      var frame = @picture(edit camera, story, labels, ring)
      frame.append(strip.with_lines(shot.caption.lines, story, @stage.width))
      number += 1
      save(number, frame)
    }
  }

  story
}

// All that's above the strip.
fn Show.picture(self, edit camera: Camera, story: Story, labels: Labels, ring: Ring?) -> Canvas {
  var frame = palette.blank(@stage.width, @stage.height), tank = camera.scenery(story)
  frame.paste(tank, @stage.left, @stage.top)
  if ring is some(shown) { shown.paint(edit frame) }
  labels.paint(edit frame)

  // The shrimp goes on after the labels, so that none hides it, and so does an alarm mark in deep
  // water. They're painted on the tank, whose glass cuts them off.
  frame.copy_into(edit tank, @stage.left, @stage.top)
  camera.finish(edit tank, story)
  frame.paste(tank, @stage.left, @stage.top)
  frame
}
