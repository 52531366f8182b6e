// Gives each of a show's captions its frames, and chooses the second that each frame pictures.
import ./caption { Caption }
import ./film

// A caption, with the time of each frame that has it.
pub data Shot { caption: Caption, times: List<Size> }

const frames_per_word = 4
const least_frames = 24
const least_frames_at_ends = 60

// `totals` has the interest so far for each second, and `film_frames` is the length of the film
// whose pace the show keeps wherever there's time to read.
pub fn shots(captions: [Caption], totals: [Int], film_frames: film.FrameCount) -> List<Shot> {
  film_times = film.frame_times(totals, film_frames)
  var result = List<Shot>()
  for index, caption in captions {
    is_last = index == captions.size - 1

    // The last caption is at the story's last second.
    until = if is_last { caption.time + 1 } else { captions[index + 1].time }
    filmed = film_times.partition_point(time => time < until)
      - film_times.partition_point(time => time < caption.time)
    count = max(filmed, need(caption, is_at_end: index == 0 or is_last))
    result.push(Shot { caption, times: spread(totals, caption.time, until, count) })
  }

  result
}

// How many frames it takes to read a caption.
fn need(caption: Caption, is_at_end: Bool) -> Int {
  least = if is_at_end { least_frames_at_ends } else { least_frames }
  max(frames_per_word * caption.word_count(), least)
}

// Shares out frames by interest, among the seconds from `from` to just before `until`. The first
// frame is at `from`, however dull that second is.
fn spread(totals: [Int], from: Size, until: Size, count: Size) -> List<Size> {
  if until <= from { return List.filled(count, from) }
  before = if from == 0 { 0 } else { totals[from - 1] }
  interest = totals[until - 1] - before
  var times = List<Size>(), time = from
  for frame in 0..count {
    if frame > 0 and interest > 0 {
      share = before + interest * frame / count
      while time + 1 < until and totals[time] <= share { time += 1 }
    }

    times.push(time)
  }

  times
}
