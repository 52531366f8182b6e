// How long a show lasts, and how its captions' frames are fitted to a --length.
import ./diary
import ./lookout { Seconds }
import ./scene

const frames_per_second = 12

// How long a show has to last. It's written like a predator's times.
pub data Length { seconds: Seconds }

pub Length is Shown {
  fn text(self) -> Text { diary.clock(@seconds) }
}

pub Length is FromText {
  misfit = "must be like 3:00 or 1:08:00, and under 24 hours"

  fn read(text: Str) -> Length? { Length { seconds: try scene.read_time(text) } }
}

// How long this many frames last, rounded up.
pub fn seconds_for(frames: Size) -> Size { frames.ceil_div(frames_per_second) }

pub data TooShort { least_seconds: Size }

pub spec fn covers(counts: [Size], needs: [Size]) -> Bool {
  counts.size == needs.size and every i, need in needs { counts[i] >= need }
}

// `counts` has the frames of each caption, and `needs` the least that each may be left with.
pub fn fit_length(counts: [Size], needs: [Size], length: Length) -> List<Size> {
  proved require covers(counts, needs) and needs.sum() > 0

  // A length is only too short if the captions couldn't all be read in it.
  claim fails == (12 * length.seconds < needs.sum())
  claim if succeeds {
    result.sum() == 12 * length.seconds and covers(result, needs)
  }

  total = frames_per_second * length.seconds
  if total < needs.sum() { fail TooShort { least_seconds: seconds_for(needs.sum()) } }
  fit(counts, needs, total)
}

fn fit(counts: [Size], needs: [Size], total: Size) -> List<Size> {
  proved require covers(counts, needs) and 0 < needs.sum() <= total

  // The total is met exactly, and no caption is too brief to read.
  claim result.sum() == total and covers(result, needs)

  if total >= counts.sum() { stretch(counts, total) } else { shorten(counts, needs, total) }
}

// Scales the frame at which each caption ends, so that the roundings don't add up.
fn stretch(counts: [Size], total: Size) -> List<Size> {
  proved require 0 < counts.sum() <= total
  claim result.sum() == total and covers(result, counts)
  claim every done in 0..=counts.size {
    result[..done].sum() == counts[..done].sum() * total / counts.sum()
  }

  old_total = counts.sum()
  var stretched = List<Size>(), old_end = 0, start = 0
  for index, count in counts {
    invariant old_end == counts[..index].sum() and start == old_end * total / old_total
    invariant stretched.sum() == start and covers(stretched, counts[..index])
    invariant every done in 0..=index {
      stretched[..done].sum() == counts[..done].sum() * total / old_total
    }

    old_end += count
    end = old_end * total / old_total
    stretched.push(end - start)
    start = end
  }

  stretched
}

// Takes each frame from the longest caption that can spare one, or the earliest of equals.
fn shorten(counts: [Size], needs: [Size], total: Size) -> List<Size> {
  proved require covers(counts, needs) and needs.sum() <= total <= counts.sum()
  claim result.sum() == total and covers(result, needs)

  var left = copy counts
  for taken in 0..counts.sum() - total {
    invariant left.sum() == counts.sum() - taken and covers(left, needs)

    left[longest_with_spare(left, needs)] -= 1
  }

  left
}

fn longest_with_spare(counts: [Size], needs: [Size]) -> Size {
  proved require covers(counts, needs) and needs.sum() < counts.sum()
  claim result < counts.size and counts[result] > needs[result]

  var longest = 0, most = 0
  for index, count in counts {
    invariant if most == 0 {
      counts[..index].sum() <= needs[..index].sum()
    } else {
      0 <= longest < index and counts[longest] > needs[longest]
    }

    if count > needs[index] and count > most { (longest, most) = (index, count) }
  }

  longest
}
