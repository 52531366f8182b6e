import ./diary { Event }
import ./drawings { scene_of }
import ./frames { Frame }
import ./story { Story }

test "a show opens with its title, which always fits on one line" {
  expect for_show(none, [], 400) == [Caption { time: 0, lines: ["Burrow Behind Glass"] }]
  longest = "a".repeat(40)
  for width in 400..=3840 { expect for_show(longest, [], width)[0].lines == [longest] }
  expect for_show("Dig,   dig - dig!", [], 400)[0].word_count() == 4
}

test "an entry of over two lines becomes several captions" {
  entry = Entry { time: 7, event: :ended(:walled_in(List.filled_by(24, chamber => chamber))) }
  expect for_show(none, [entry], 800)[1..] == [
    Caption {
      time: 7,
      lines: [
        "The shrimp has dug all that it can. Stones block every way to",
        "chambers 1, 2, 3, 4, 5, 6, 7, 8, 9, 10, 11, 12, 13, 14, 15, 16,",
      ],
    },
    Caption { time: 7, lines: ["17, 18, 19, 20, 21, 22, 23, 24."] },
  ]
  expect for_show(none, [entry], 799).size == 2
}

test "a show's strips give every word of every entry, in order" (entries: List<Entry>, extra: u8) {
  width = 400 + Int(extra)
  story = Story.new(scene_of("@"), 1)
  var shown = List<(Size, Text)>(), told = List<(Size, Text)>()
  for caption in for_show(none, entries, width)[1..] {
    reading = Frame.from_ppm(strip.with_lines(caption.lines, story, width).to_ppm(), 1).read_strip()
    for word in reading.text().words() { shown.push((caption.time, word)) }
  }

  for entry in entries {
    for word in entry.event.sentence().upper_ascii().words() { told.push((entry.time, word)) }
  }

  expect shown == told
}

test "a caption has a cell exactly when it names a column and row" (event: Event) {
  for caption in for_show(none, [Entry { time: 1, event }], 400) {
    words = caption.lines.join(" ")
    if caption.spot is some(spot) {
      expect words.contains("column {i128(spot.x) + 1}, row {i128(spot.y) + 1}.")
    } else {
      expect not words.contains("column")
    }
  }
}
