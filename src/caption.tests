import ./diary { Event }
import ./drawings { scene_of }

expect wrap("a bc def ghijk", 4) == ["a bc", "def", "ghijk"]

test "the caption counts what's carried, and has the latest news" {
  var story = Story.new(scene_of("@~~ =.# m.#"), 1)
  story.tick()
  expect status(story) == "0:01    sand 2  mud 2  stone 2  carrying 1"
  expect news(story) == "It breaks ground at column 1, row 2."
}

test "the font has every letter of every sentence" (event: Event) {
  var page = Canvas(1, 1, 1.0)
  font.write(edit page, event.sentence(), 0, 0, 1, calm)
}
