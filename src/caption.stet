// The strip under the picture, with the clock, a count of the grains and the diary's latest news.
import ./canvas { Canvas, color }
import ./cell { Material }
import ./diary { Entry }
import ./font
import ./grid { Spot }
import ./story { Story }

pub const paper = color(0x10222e)
const figures = color(0x8fc4d4)
pub const calm = color(0xf4e9cf)
const urgent = color(0xff8f73)

const margin = 4  // In the font's dots.
const news_lines = 2

// How many pixels wide a dot of the font is, in a strip of this width.
pub fn zoom_for(width: Size) -> Size { max(width / 400, 1) }

fn columns_for(width: Size) -> Int { (width / zoom_for(width) - 2 * margin) / font.letter_width }

pub fn strip_height(width: Size) -> Size {
  (2 * margin + (1 + news_lines) * font.line_height - 2) * zoom_for(width)
}

// A canvas in the strip's color, whose shapes are measured in pixels.
pub fn blank(width: Size, height: Size) -> Canvas {
  Canvas { width, height, scale: 1.0, pixels: List.filled(width * height, paper) }
}

// A film's strip, which has the latest news.
pub fn strip(story: Story, width: Size) -> Canvas {
  columns = columns_for(width)
  strip_with(wrap(news(story, columns), columns).first_items(news_lines), story, width)
}

pub fn strip_with(lines: [Text], story: Story, width: Size) -> Canvas {
  zoom = zoom_for(width)
  var canvas = blank(width, strip_height(width))
  font.write(edit canvas, status(story), margin * zoom, margin * zoom, zoom, figures)

  ink = if story.tank.is_warned or story.is_collapsing() { urgent } else { calm }
  for index, line in lines {
    top = margin + (index + 1) * font.line_height
    font.write(edit canvas, line, margin * zoom, top * zoom, zoom, ink)
  }

  canvas
}

// What a show's strip says, from this second until the next caption.
pub data Caption {
  time: Size,
  lines: List<Text>,
  spot: Spot? = none,  // The cell that it names.
}

pub fn Caption.word_count(self) -> Int { @lines.sum(line => line.words().count()) }

pub spec fn are_in_order(captions: [Caption]) -> Bool {
  every i in 1..captions.size { captions[i - 1].time <= captions[i].time }
}

spec fn ends_by(captions: [Caption], time: Int) -> Bool { (captions.last()?.time else 0) <= time }

// The title, and then each entry. One that's too long for the strip becomes several captions.
pub fn for_show(title: Str?, entries: [Entry], width: Size) -> List<Caption> {
  claim result.size > 0
  claim if diary.are_in_order(entries) { are_in_order(result) }

  // After the title come all the lines of all the entries, in order, and no more than fit at once.
  claim every caption in result[1..] { 1 <= caption.lines.size <= 2 }
  claim result[1..].flat_map(caption => caption.lines)
    == entries.flat_map(entry => wrap(entry.event.sentence(), columns_for(width)))

  columns = columns_for(width)
  var captions: List<Caption> = [
    Caption { time: 0, lines: wrap(title else "Burrow Behind Glass", columns) },
  ]
  for index, entry in entries {
    invariant captions.size > 0
      and captions[1..].flat_map(caption => caption.lines)
        == entries[..index].flat_map(entry => wrap(entry.event.sentence(), columns))
    invariant if diary.are_in_order(entries) {
      are_in_order(captions)
        and ends_by(captions, if index == 0 { 0 } else { entries[index - 1].time })
    }

    for lines in wrap(entry.event.sentence(), columns).chunks(news_lines) {
      invariant captions.size > 0
        and captions[1..].flat_map(caption => caption.lines)
            + _rest.remaining().flat_map(part => part)
          == entries[..index + 1].flat_map(told => wrap(told.event.sentence(), columns))
      invariant if diary.are_in_order(entries) {
        are_in_order(captions) and ends_by(captions, entry.time)
      }

      captions.push(Caption { time: entry.time, lines, spot: entry.event.spot() })
    }
  }

  captions
}

fn status(story: Story) -> Text {
  counts = Material.all.map(material => "{material.name} {story.tank.grains(material)}").join("  ")
  "{diary.clock(story.time).pad_end(7)} {counts}  carrying {story.tank.load.size}"
}

// The entries from the last second that had any. If they don't all fit, the earliest are left out.
fn news(story: Story, columns: Int) -> Text {
  latest = story.entries.last() else return "A shrimp looks for a place to dig."
  var sentences =
    story.entries.filter(entry => entry.time == latest.time).map(entry => entry.event.sentence())
  while sentences.size > 1 and wrap(sentences.join(" "), columns).size > news_lines {
    _ = sentences.remove(0)
  }

  sentences.join(" ")
}

// A word that's longer than a line gets a line to itself.
fn wrap(text: Str, columns: Int) -> List<Text> {
  var lines = List<Text>()
  for word in text.words() {
    if lines.last() is some(line) and line.size + 1 + word.size <= columns {
      lines[lines.size - 1].add(" {word}")
    } else {
      lines.push(word)
    }
  }

  lines
}
