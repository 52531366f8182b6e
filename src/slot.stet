// Fits the numbers of frames that a show's captions get to a fixed total.

// `needs` has the least that each caption may be left with.
pub fn fit(counts: [Size], needs: [Size], total: Size) -> List<Size> {
  require counts.size == needs.size and every i, need in needs { 0 < need <= counts[i] }
  require counts.size > 0 and needs.sum() <= total

  if total >= counts.sum() { stretch(counts, total) } else { shorten(counts, needs, total) }
}

// Scales the frame at which each caption ends, so that the roundings don't add up.
fn stretch(counts: [Size], total: Size) -> List<Size> {
  old_total = counts.sum()
  var stretched = List<Size>(), old_end = 0, start = 0
  for count in counts {
    old_end += count
    end = old_end * total / old_total
    stretched.push(end - start)
    start = end
  }

  stretched
}

// Takes each frame from the longest caption that can spare one, or the earliest of equals.
fn shorten(counts: [Size], needs: [Size], total: Size) -> List<Size> {
  var left = copy counts
  for _ in total..counts.sum() { left[longest_with_spare(left, needs)] -= 1 }
  left
}

fn longest_with_spare(counts: [Size], needs: [Size]) -> Size {
  var longest = 0, most = 0
  for index, count in counts {
    if count > needs[index] and count > most { (longest, most) = (index, count) }
  }

  longest
}
