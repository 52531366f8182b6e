// Gives each of a show's captions its frames, and chooses the second that each frame pictures.
import ./caption { Caption }
import ./film
import ./slot

// A caption, with the time of each frame that has it.
pub data Shot { caption: Caption, times: List<Size> }

// It starts at its caption's own second, and its clock doesn't go back.
pub spec fn Shot.goes_forward(self) -> Bool {
  @times.size > 0
    and @times[0] == @caption.time
    and every i in 1..@times.size { @times[i - 1] <= @times[i] }
}

// The clock never goes back, within a shot or from one to the next.
pub spec fn go_forward(shots: [Shot]) -> Bool {
  (every shot in shots { shot.goes_forward() }) and every i in 1..shots.size {
    every time in shots[i - 1].times { time <= shots[i].caption.time }
  }
}

spec fn is_paced(shot: Shot, captions: [Caption], index: Int) -> Bool {
  own = captions[index]
  is_last = index == captions.size - 1
  count = shot.times.size
  shot.caption == own
    and shot.goes_forward()
    and count >= 4 * own.word_count()
    and count >= (if index == 0 or is_last { 60 } else { 24 })
    and every time in shot.times {
      time == own.time or (not is_last and time < captions[index + 1].time)
    }
}

const frames_per_word = 4
const least_frames = 24
const least_frames_at_ends = 60

// How many frames it takes to read each caption.
pub fn needs(captions: [Caption]) -> List<Size> {
  claim result.size == captions.size and result.sum() >= 24 * captions.size
  claim every i, need in result {
    need
      == max(4 * captions[i].word_count(), if i == 0 or i == captions.size - 1 { 60 } else { 24 })
  }

  List.filled_by(captions.size, index => {
    is_at_end = index == 0 or index == captions.size - 1
    least = if is_at_end { least_frames_at_ends } else { least_frames }
    max(frames_per_word * captions[index].word_count(), least)
  })
}

// How many frames each caption gets. `totals` has the interest so far for each second, and
// `film_frames` is the length of the film whose pace the show keeps wherever there's time to read.
pub fn counts(captions: [Caption], totals: [Int], film_frames: film.FrameCount) -> List<Size> {
  (film_times, needed) = (film.frame_times(totals, film_frames), needs(captions))
  List.filled_by(captions.size, index => {
    filmed = film_times.partition_point(time => time < end_of(captions, index))
      - film_times.partition_point(time => time < captions[index].time)
    max(filmed, needed[index])
  })
}

// The second that a caption's frames stop short of. The last caption is at the story's last second.
fn end_of(captions: [Caption], index: Int) -> Size {
  if index == captions.size - 1 { captions[index].time + 1 } else { captions[index + 1].time }
}

// Gives each caption as many frames as `frame_counts` has for it.
pub fn shots(captions: [Caption], totals: [Int], frame_counts: [Size]) -> List<Shot> {
  proved require slot.covers(frame_counts, needs(captions))

  // Each caption is shown in its turn, for as long as it takes to read, and its clock stops short
  // of the next one's second.
  claim result.size == captions.size and every i, shot in result { is_paced(shot, captions, i) }
  claim if caption.are_in_order(captions) { go_forward(result) }
  claim result.sum(shot => shot.times.size) == frame_counts.sum()

  var paced = List<Shot>()
  for index, caption in captions {
    invariant paced.size == index and every i, shot in paced { is_paced(shot, captions, i) }
    invariant paced.sum(shot => shot.times.size) == frame_counts[..index].sum()

    times = spread(totals, caption.time, end_of(captions, index), frame_counts[index])
    paced.push(Shot { caption, times })
  }

  paced
}

// Shares out frames by interest, among the seconds from `from` to just before `until`. The first
// frame is at `from`, however dull that second is.
fn spread(totals: [Int], from: Size, until: Size, count: Size) -> List<Size> {
  claim result.size == count and (count == 0 or result[0] == from)
  claim every i in 1..count { result[i - 1] <= result[i] }
  claim every time in result { time == from or time < until }

  if until <= from { return List.filled(count, from) }
  before = if from == 0 { 0 } else { totals[from - 1] }
  interest = totals[until - 1] - before
  var times = List<Size>(), time = from
  for frame in 0..count {
    if frame > 0 and interest > 0 {
      share = before + interest * frame / count
      while time + 1 < until and totals[time] <= share { time += 1 }
    }

    times.push(time)
  }

  times
}
