expect Length.read(each("3:00", "03:00", "0:03:00")) == Length { seconds: 180 }
expect Length.read(each("", "180", "-3:00", "3:00 ", "3:00.5")) is none

// The captions end at 3, 4 and 7, and then at 30 / 7, 40 / 7 and 70 / 7.
expect fit([3, 1, 3], [1, 1, 1], 10) == [4, 1, 5]
expect fit([3, 1, 3], [1, 1, 1], 7) == [3, 1, 3]

// The longest loses frames first, and then the earliest of equals.
expect fit([5, 9, 7], [1, 1, 1], 19) == [5, 7, 7]
expect fit([5, 9, 7], [1, 1, 1], 18) == [5, 6, 7]
expect fit([5, 9, 7], [1, 1, 1], 14) == [4, 5, 5]

// A caption that needs all it has is passed over, even if it's the longest.
expect fit([5, 9, 7], [1, 8, 1], 18) == [5, 8, 5]
expect fit([5, 9, 7], [1, 8, 1], 10) == [1, 8, 1]

type Few = Int where 0 <= it <= 40

// Each caption's need, less 1, and its spare frames. The list is short, since every total is tried.
type Captions = List<(Few, Few)> where 1 <= it.size <= 16

// A slow model that knows nothing of needs. Each frame comes off the first of the longest captions.
fn slow_shorten(counts: [Size], total: Size) -> List<Size> {
  var left = copy counts
  while left.sum() > total {
    most = left.max() else panic("there are no captions")
    left[left.find(most) else panic("none has the most")] -= 1
  }

  left
}

test "a show is stretched evenly, or cut from its longest captions without cutting into a need" (
  captions: Captions,
) {
  needs: List<Size> = captions.map(((need, _)) => need + 1)
  counts: List<Size> = captions.map(((need, spare)) => need + 1 + spare)
  old_total = counts.sum()
  for total in needs.sum()..=old_total + 50 {
    fitted = fit(counts, needs, total)
    expect fitted.size == counts.size and fitted.sum() == total
    for index, need in needs { expect fitted[index] >= need }

    if total >= old_total {
      for done in 1..=counts.size {
        expect fitted[..done].sum() == counts[..done].sum() * total / old_total
      }
    } else {
      modeled = slow_shorten(counts, total)
      if every i, need in needs { modeled[i] >= need } { expect fitted == modeled }

      // Even then, one that lost frames is within a frame of any that could have lost more.
      for cut, kept in fitted {
        for other, more in fitted {
          if kept < counts[cut] and more > needs[other] {
            expect more <= if other < cut { kept } else { kept + 1 }
          }
        }
      }
    }
  }
}
