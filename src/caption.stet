// A show's list of captions, which is made from its title and its diary.
import ./diary { Entry }
import ./grid { Spot }
import ./strip

// What a show's strip says, from this second until the next caption.
pub data Caption {
  time: Size,
  lines: List<Text>,
  spot: Spot? = none,  // The cell that it names.
}

pub fn Caption.word_count(self) -> Int { @lines.sum(line => line.words().count()) }

pub spec fn are_in_order(captions: [Caption]) -> Bool {
  every i in 1..captions.size { captions[i - 1].time <= captions[i].time }
}

spec fn ends_by(captions: [Caption], time: Int) -> Bool { (captions.last()?.time else 0) <= time }

// The title, and then each entry. One that's too long for the strip becomes several captions.
pub fn for_show(title: Str?, entries: [Entry], width: Size) -> List<Caption> {
  claim result.size > 0
  claim if diary.are_in_order(entries) { are_in_order(result) }

  // After the title come all the lines of all the entries, in order, and no more than fit at once.
  claim every caption in result[1..] { 1 <= caption.lines.size <= 2 }
  claim result[1..].flat_map(caption => caption.lines)
    == entries.flat_map(entry => strip.wrap(entry.event.sentence(), strip.columns_for(width)))

  columns = strip.columns_for(width)
  var captions: List<Caption> = [
    Caption { time: 0, lines: strip.wrap(title else "Burrow Behind Glass", columns) },
  ]
  for index, entry in entries {
    invariant captions.size > 0
      and captions[1..].flat_map(caption => caption.lines)
        == entries[..index].flat_map(entry => strip.wrap(entry.event.sentence(), columns))
    invariant if diary.are_in_order(entries) {
      are_in_order(captions)
        and ends_by(captions, if index == 0 { 0 } else { entries[index - 1].time })
    }

    for lines in strip.wrap(entry.event.sentence(), columns).chunks(strip.max_lines) {
      invariant captions.size > 0
        and captions[1..].flat_map(caption => caption.lines)
            + _rest.remaining().flat_map(part => part)
          == entries[..index + 1].flat_map(told => strip.wrap(told.event.sentence(), columns))
      invariant if diary.are_in_order(entries) {
        are_in_order(captions) and ends_by(captions, entry.time)
      }

      captions.push(Caption { time: entry.time, lines, spot: entry.event.spot() })
    }
  }

  captions
}
