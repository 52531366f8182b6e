// Chooses the seconds that become frames, and plays a story through them.
import ./canvas { Canvas }
import ./diary { Entry }
import ./grid { Spot }
import ./picture { Camera }
import ./scene { Scene }
import ./story { Story }

pub type FrameCount = Int where 1 <= it <= 99_999, "must be from 1 to 99999"

// How much of the film the last second deserves. The film slows down for drama, and skips waiting.
fn interest(story: Story) -> Size {
  if story.visits.any(visit => visit.is_in_view(story.time)) { return 12 }
  if story.is_collapsing() { return 16 }
  if story.move == :rest and story.slides.is_empty() { return 0 }
  if story.tank.is_warned or story.time <= 30 { 8 } else { 1 }
}

// What has to be known of a story before it can be paced and labeled.
pub data Rehearsal {
  totals: List<Int>,  // For each second from 0, the interest so far.
  entries: List<Entry>,
  visited: Set<Spot>,  // Every cell that the shrimp is ever in.
}

pub fn rehearse(scene: Scene, seed: Int) -> Rehearsal {
  // Every story ends, whatever the scene and the seed.
  claim terminates
  claim diary.are_in_order(result.entries)

  var story = Story.new(scene, seed), totals: List<Int> = [0], visited = Set.of([scene.start])
  while story.ending is none {
    spec left = story.countdown()

    decreases (
      left.0,
      left.1,
      left.2,
      left.3,
      left.4,
      left.5,
      left.6,
      left.7,
      left.8,
      left.9,
      left.10,
      left.11,
    )

    story.tick()
    totals.push(totals[totals.size - 1] + interest(story))
    visited.add(story.tank.shrimp)
  }

  Rehearsal { totals, entries: story.entries, visited }
}

// Spreads the frames evenly over the interest. The last one is always the story's end.
pub fn frame_times(totals: [Int], count: FrameCount) -> List<Int> {
  end = totals.size - 1
  List.filled_by(count, frame => {
    if frame == count - 1 { return end }
    share = totals[end] * frame / (count - 1)
    totals.partition_point(total => total < share)
  })
}

// Passes each frame to `show` with its number, which counts from 1, and returns the ended story.
// The story is run twice, since its pace can't be set until its length is known.
// It can't read a clock or fresh random numbers, so the same arguments give the same film.
pub fn shoot<E>(
  scene: Scene,
  seed: Int,
  count: FrameCount,
  scale: picture.Scale,
  show: fn(Int, Canvas) fails E,
) -> Story uses nothing {
  proved require picture.fits(scene.cells, scale)

  var story = Story.new(scene, seed), camera = Camera.new(scale, story.tank)
  for index, time in frame_times(rehearse(scene, seed).totals, count) {
    camera.play_until(edit story, time)
    show(index + 1, camera.shoot(story))
  }

  story
}

expect frame_times([0, 1, 2, 3, 4], 3) == [0, 2, 4]
expect frame_times([0, 1, 2, 3, 4], 1) == [4]
expect frame_times([0, 2], 3) == [0, 1, 1]

// Seconds 2 to 4 are a wait, and second 5 is worth two frames.
expect frame_times([0, 1, 1, 1, 1, 3, 4], 5) == [0, 1, 5, 5, 6]
