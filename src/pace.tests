import ./caption
import ./drawings { lagoon, scene_of }
import ./scene

// Equal seconds get equal shares, and the next caption's second gets none.
expect spread([0, 1, 2, 3, 4], 1, 4, 6) == [1, 1, 2, 2, 3, 3]

// Seconds 2 to 4 and 7 are waits, and second 5 is worth three frames.
expect spread([0, 1, 1, 1, 1, 4, 5, 5, 6], 1, 8, 5) == [1, 5, 5, 5, 6]

// A caption starts at its own second even in a wait, and stays there if nothing else happens.
expect spread([0, 1, 1, 1, 2, 3], 2, 5, 3) == [2, 4, 4]
expect spread([0, 1, 1, 1, 1, 2], 2, 5, 3) == [2, 2, 2]
expect spread([0, 1, 2], 1, 1, 3) == [1, 1, 1] and spread([0, 1, 2], 0, 0, 2) == [0, 0]

fn saying(time: Size, words: Size) -> Caption { Caption { time, lines: ["word ".repeat(words)] } }

test "a caption needs 4 frames a word and 24 at least, or 60 if it's the first or the last" {
  (words, middle, end) = each((1, 24, 60), (6, 24, 60), (7, 28, 60), (15, 60, 60), (16, 64, 64))
  captions = [saying(0, words), saying(1, words), saying(2, words)]
  expect counts(captions, [0, 1, 2], 1) == [end, middle, end]
}

test "the film's frames count toward the last of the captions that share a second" {
  captions = [saying(0, 1), saying(0, 1), saying(2, 1), saying(2, 1), saying(2, 1)]

  // The film has 1 frame at 0:00, 100 at 0:01 and 100 at 0:02.
  expect counts(captions, [0, 100, 200], 201) == [60, 101, 24, 24, 100]
}

// A slow model. Each of the film's frames counts toward the last caption at or before its time, and
// then any caption that's too brief to read gets more.
fn slow_counts(captions: [Caption], film_times: [Int]) -> List<Int> {
  var counts = List.filled(captions.size, 0)
  for time in film_times {
    counts[captions.find_last_where(caption => caption.time <= time) else panic("no title")] += 1
  }

  for index, caption in captions {
    words = caption.lines.join(" ").split(' ').count()
    counts[index] = max(counts[index], max(4 * words, 24))
    if index == 0 or index == captions.size - 1 { counts[index] = max(counts[index], 60) }
  }

  counts
}

test "a story's shots have the slow model's lengths, go forward and skip every wait" {
  drawn = each(
    scene.parse(lagoon),
    scene.parse("predator shark at 23:00:00 for 0:05 from left\n~@~\n==="),
    scene_of("@~~ ### m#m"),
    scene_of("@"),
  )
  film.Rehearsal { totals, entries, .. } = film.rehearse(drawn, each(1, 43))
  captions = caption.for_show(drawn.title, entries, 400)
  for film_frames in [1, 2, 360, 20_000] {
    paced = shots(captions, totals, counts(captions, totals, film_frames))
    expect paced.map(shot => shot.caption) == captions
    expect paced.map(shot => shot.times.size)
      == slow_counts(captions, film.frame_times(totals, film_frames))
    expect paced.flat_map(shot => shot.times).is_sorted()
    for index, Shot { caption, times } in paced {
      expect times[0] == caption.time
      next = captions.get(index + 1)?.time else caption.time
      for time in times.filter(time => time != caption.time) {
        expect time < next and totals[time] > totals[time - 1]
      }
    }
  }
}

test "the lagoon's show has 1,637 frames on a screen 1,920 wide" {
  drawn = scene.parse(lagoon)
  film.Rehearsal { totals, entries, .. } = film.rehearse(drawn, 1)
  captions = caption.for_show(drawn.title, entries, 1920)
  paced = shots(captions, totals, counts(captions, totals, 360))
  expect paced.sum(shot => shot.times.size) == 1637
}
