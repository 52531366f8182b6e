// The strip under the picture, with the clock, a count of the grains and two lines of words.
import ./canvas { Canvas }
import ./cell { Material }
import ./diary
import ./font
import ./palette
import ./story { Story }

const margin = 4  // In the font's dots.
pub const max_lines = 2

// How many pixels wide a dot of the font is, in a strip of this width.
pub fn zoom_for(width: Size) -> Size { max(width / 400, 1) }

pub fn columns_for(width: Size) -> Int {
  (width / zoom_for(width) - 2 * margin) / font.letter_width
}

pub fn height_for(width: Size) -> Size {
  (2 * margin + (1 + max_lines) * font.line_height - 2) * zoom_for(width)
}

// A film's strip, which has the latest news.
pub fn with_news(story: Story, width: Size) -> Canvas {
  columns = columns_for(width)
  with_lines(wrap(news(story, columns), columns).first_items(max_lines), story, width)
}

// A show passes the lines of its caption.
pub fn with_lines(lines: [Text], story: Story, width: Size) -> Canvas {
  zoom = zoom_for(width)
  var canvas = palette.blank(width, height_for(width))
  font.write(edit canvas, status(story), margin * zoom, margin * zoom, zoom, palette.figures)

  ink = if story.tank.is_warned or story.is_collapsing() { palette.urgent } else { palette.calm }
  for index, line in lines {
    top = margin + (index + 1) * font.line_height
    font.write(edit canvas, line, margin * zoom, top * zoom, zoom, ink)
  }

  canvas
}

fn status(story: Story) -> Text {
  counts = Material.all.map(material => "{material.name} {story.tank.grains(material)}").join("  ")
  "{diary.clock(story.time).pad_end(7)} {counts}  carrying {story.tank.load.size}"
}

// The entries from the last second that had any. If they don't all fit, the earliest are left out.
fn news(story: Story, columns: Int) -> Text {
  latest = story.entries.last() else return "A shrimp looks for a place to dig."
  var sentences =
    story.entries.filter(entry => entry.time == latest.time).map(entry => entry.event.sentence())
  while sentences.size > 1 and wrap(sentences.join(" "), columns).size > max_lines {
    _ = sentences.remove(0)
  }

  sentences.join(" ")
}

// A word that's longer than a line gets a line to itself.
pub fn wrap(text: Str, columns: Int) -> List<Text> {
  var lines = List<Text>()
  for word in text.words() {
    if lines.last() is some(line) and line.size + 1 + word.size <= columns {
      lines[lines.size - 1].add(" {word}")
    } else {
      lines.push(word)
    }
  }

  lines
}
