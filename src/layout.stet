// Finds a place for each label, beside what it names. Everything here is in the font's dots.
import ./font
import ./grid { Direction, Grid, Spot }

// `right` and `bottom` are just past its last dots.
pub data Rect { left: Int, top: Int, right: Int, bottom: Int }

pub fn Rect.middle(self) -> Spot { Spot { x: (@left + @right) / 2, y: (@top + @bottom) / 2 } }

fn Rect.grown(self, by: Int) -> Rect {
  Rect { left: @left - by, top: @top - by, right: @right + by, bottom: @bottom + by }
}

spec fn Rect.is_within(self, other: Rect) -> Bool {
  other.left <= @left and @right <= other.right and other.top <= @top and @bottom <= other.bottom
}

// The point of it that's nearest to a spot.
pub fn Rect.nearest(self, spot: Spot) -> Spot {
  Spot { x: spot.x.clamp(@left, @right), y: spot.y.clamp(@top, @bottom) }
}

fn Rect.common(self, other: Rect) -> Rect {
  (left, top) = (max(@left, other.left), max(@top, other.top))
  (right, bottom) = (min(@right, other.right), min(@bottom, other.bottom))
  Rect { left, top, right: max(right, left), bottom: max(bottom, top) }
}

// How many dots it shares with the others.
pub fn Rect.overlap(self, others: [Rect]) -> Int {
  others.sum(other => {
    Rect { left, top, right, bottom } = @common(other)
    (right - left) * (bottom - top)
  })
}

// A count for each dot of the stage, of the rectangles that lie over it.
pub type Tally { counts: Grid<Int> }

pub fn Tally.new(width: Size, height: Size) -> Tally {
  Tally { counts: Grid.filled(width, height, 0) }
}

fn Tally.bounds(self) -> Rect {
  Rect { left: 0, top: 0, right: @counts.width, bottom: @counts.height }
}

pub fn Tally.add(edit self, rect: Rect, amount: Int = 1) {
  Rect { left, top, right, bottom } = rect.common(@bounds())
  for y in top..bottom {
    for x in left..right { @counts.items[y * @counts.width + x] += amount }
  }
}

// How many of its dots have anything over them.
fn Tally.taken_in(self, rect: Rect) -> Int {
  Rect { left, top, right, bottom } = rect.common(@bounds())
  var taken = 0
  for y in top..bottom {
    for x in left..right {
      if @counts.items[y * @counts.width + x] > 0 { taken += 1 }
    }
  }

  taken
}

// The text is written on the plate, and a line runs from the plate to the tip.
pub data Place { plate: Rect, tip: Spot }

fn Place.line(self) -> Rect {
  end = @plate.nearest(@tip)
  (left, right) = (min(@tip.x, end.x), max(@tip.x, end.x))
  Rect { left, top: min(@tip.y, end.y), right, bottom: max(@tip.y, end.y) }.grown(1)
}

// Its subject is what it names, such as the cells of a chamber.
pub data Label { text: Text, subject: List<Rect>, place: Place }

pub const padding = 2
const shortest_line = 4

pub type Layout {
  pub readonly labels: List<Label> = [],
  plates: Tally,
  lines: Tally,
  near: Int,  // A label with a line this long still looks to be beside its subject.
}
  // Each label's plate is whole on the stage.
  claim every label in @labels { label.place.plate.is_within(@plates.bounds()) }

pub fn Layout.new(width: Size, height: Size, near: Int) -> Layout {
  Layout {
    plates: Tally.new(width, height),
    lines: Tally.new(width, height),
    near: shortest_line + near,
  }
}

// `actors` mustn't be covered, and `sights` are better left in view. A stage that's lower than a
// letter gets no labels.
pub fn Layout.add(edit self, text: Str, subject: [Rect], actors: [Rect], sights: Tally) {
  if @plates.counts.height < font.letter_height { return }
  place = @best_place(text, subject, actors, sights)
  @mark(place, 1)
  @labels.push(Label { text, subject, place })
}

// Moves only the labels that cover an actor, since one that stays still is easier to read.
pub fn Layout.step_aside(edit self, actors: [Rect], sights: Tally) {
  for index in 0..@labels.size {
    if @labels[index].place.plate.overlap(actors) == 0 { continue }
    @mark(@labels[index].place, -1)
    place = @best_place(@labels[index].text, @labels[index].subject, actors, sights)
    @mark(place, 1)
    @labels[index].place = place
  }
}

pub fn Layout.covers(self, rect: Rect) -> Bool {
  @plates.taken_in(rect) + @lines.taken_in(rect) > 0
}

fn Layout.mark(edit self, place: Place, amount: Int) {
  @plates.add(place.plate.grown(1), amount)
  @lines.add(place.line(), amount)
}

fn Layout.best_place(self, text: Str, subject: [Rect], actors: [Rect], sights: Tally) -> Place {
  claim result.plate.is_within(@plates.bounds())

  best = @places_for(text, subject).min_by(place => {
    length = place.tip.distance(place.plate.nearest(place.tip))

    // The earlier of these matter more.
    (
      place.plate.overlap(actors),
      @plates.taken_in(place.plate),
      @lines.taken_in(place.plate) + @plates.taken_in(place.line()) + @lines.taken_in(place.line()),
      max(length - @near, 0),
      sights.taken_in(place.plate),
      max(length, shortest_line),
    )
  })

  best else panic("there's always a place")
}

// Places on each side of the subject, out to twice as far as is near, with the centered ones first.
fn Layout.places_for(self, text: Str, subject: [Rect]) -> List<Place> {
  claim every place in result { place.plate.is_within(@plates.bounds()) }

  width = text.size * font.letter_width - 1 + 2 * padding
  height = min(font.letter_height + 2 * padding, @plates.counts.height)
  sides = Direction.all.map(side => (side, tip_on(side, subject)))
  var places = List<Place>()
  for slide in [0, -1, 1, -2, 2] {
    for (side, tip) in sides {
      for step in 0..=16 {
        gap = shortest_line + step * (2 * @near + height) / 16
        (left, top) = match side {
          :down => (tip.x - width * (2 + slide) / 4, tip.y + gap)
          :up => (tip.x - width * (2 + slide) / 4, tip.y - gap - height)
          :left => (tip.x - gap - width, tip.y - height * (2 + slide) / 4)
          :right => (tip.x + gap, tip.y - height * (2 + slide) / 4)
        }

        places.push(Place { plate: moved_inside(left, top, width, height, @plates.bounds()), tip })
      }
    }
  }

  places
}

fn moved_inside(x: Int, y: Int, width: Int, height: Int, bounds: Rect) -> Rect {
  claim result.right - result.left == width and result.bottom - result.top == height
  claim result.is_within(bounds)

  left = x.clamp(bounds.left, bounds.right - width)
  top = y.clamp(bounds.top, bounds.bottom - height)
  Rect { left, top, right: left + width, bottom: top + height }
}

// A point on the subject's outline, in the middle of the part that sticks out most on that side.
fn tip_on(side: Direction, subject: [Rect]) -> Spot {
  tips = subject.map(part => match side {
    :down => Spot { x: part.middle().x, y: part.bottom }
    :up => Spot { x: part.middle().x, y: part.top }
    :left => Spot { x: part.left, y: part.middle().y }
    :right => Spot { x: part.right, y: part.middle().y }
  })

  furthest =
    tips.map(tip => tip.x * side.dx + tip.y * side.dy).max() else panic("it has no subject")
  outermost = tips.filter(tip => tip.x * side.dx + tip.y * side.dy == furthest)
  outermost[outermost.size / 2]
}
