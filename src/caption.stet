// The strip under the picture, with the clock, a count of the grains and the diary's latest news.
import ./canvas { Canvas, color }
import ./cell { Material }
import ./diary
import ./font
import ./story { Story }

const paper = color(0x10222e)
const figures = color(0x8fc4d4)
const calm = color(0xf4e9cf)
const urgent = color(0xff8f73)

const margin = 4  // In the font's dots.
const news_lines = 2

pub fn strip(story: Story, width: Size) -> Canvas {
  zoom = max(width / 400, 1)
  height = (2 * margin + (1 + news_lines) * font.line_height - 2) * zoom
  var canvas = Canvas { width, height, scale: 1.0, pixels: List.filled(width * height, paper) }
  font.write(edit canvas, status(story), margin * zoom, margin * zoom, zoom, figures)

  ink = if story.tank.is_warned or story.is_collapsing() { urgent } else { calm }
  columns = (width / zoom - 2 * margin) / font.letter_width
  for index, line in wrap(news(story, columns), columns).first_items(news_lines) {
    top = margin + (index + 1) * font.line_height
    font.write(edit canvas, line, margin * zoom, top * zoom, zoom, ink)
  }

  canvas
}

fn status(story: Story) -> Text {
  counts = Material.all.map(material => "{material.name} {story.tank.grains(material)}").join("  ")
  "{diary.clock(story.time).pad_end(7)} {counts}  carrying {story.tank.load.size}"
}

// The entries from the last second that had any. If they don't all fit, the earliest are left out.
fn news(story: Story, columns: Int) -> Text {
  latest = story.entries.last() else return "A shrimp looks for a place to dig."
  var sentences =
    story.entries.filter(entry => entry.time == latest.time).map(entry => entry.event.sentence())
  while sentences.size > 1 and wrap(sentences.join(" "), columns).size > news_lines {
    _ = sentences.remove(0)
  }

  sentences.join(" ")
}

// A word that's longer than a line gets a line to itself.
fn wrap(text: Str, columns: Int) -> List<Text> {
  var lines = List<Text>()
  for word in text.words() {
    if lines.last() is some(line) and line.size + 1 + word.size <= columns {
      lines[lines.size - 1].add(" {word}")
    } else {
      lines.push(word)
    }
  }

  lines
}
