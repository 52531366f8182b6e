import ./diary { Event }
import ./drawings { lagoon, scene_of }
import ./frames { Frame }
import ./scene

expect wrap("a bc def ghijk", 4) == ["a bc", "def", "ghijk"]

test "the caption counts what's carried, and has the latest news" {
  var story = Story.new(scene_of("@~~ =.# m.#"), 1)
  story.tick()
  expect status(story) == "0:01    sand 2  mud 2  stone 2  carrying 1"
  expect news(story, 65) == "It breaks ground at column 1, row 2."
}

// The news as a visitor would read it. A picture under 800 pixels wide has letters of the least
// size.
fn read_news(story: Story, width: Size) -> Text {
  Frame.from_ppm(with_news(story, width).to_ppm(), 1).read_strip().text()
}

test "a busy second's news doesn't stop in the middle of a sentence" {
  var story = Story.new(scene.parse(lagoon), 43)
  while story.time < 33 * 60 + 51 { story.tick() }
  expect read_news(story, 416).ends_with("PASSING GRAINS BEHIND IT.")
}

test "a caption has whole entries, ends with the latest, and has all if they fit" {
  var story = Story.new(scene.parse(lagoon), each(41..=50))
  while story.ending is none {
    story.tick()
    told = story.entries
      .filter(entry => entry.time == story.time)
      .map(entry => entry.event.sentence().upper_ascii())
    if told.is_empty() { continue }
    endings = List.filled_by(told.size, first => told[first..].join(" "))
    expect endings.has(read_news(story, 400))
    if endings[0].size <= 120 { expect read_news(story, 400) == endings[0] }
  }
}

test "the font has every letter of every sentence" (event: Event) {
  var page = Canvas(1, 1, 1.0)
  font.write(edit page, event.sentence(), 0, 0, 1, palette.calm)
}
