// What a show's labels say and point to, and how they look.
import shading { Vec2, vec2 }
import ./canvas { Canvas, Pose }
import ./caption
import ./cell { Material }
import ./font
import ./grid { Direction, Spot }
import ./layout { Layout, Place, Rect, Tally }
import ./perch { Perch }
import ./picture
import ./ring { Ring }
import ./scene { Scene }
import ./screen { Stage }
import ./story { Story }
import ./palette

pub type Labels {
  stage: Stage,
  layout: Layout,
  landmarks: Tally,  // The chambers, and a sample of each material.
  haunts: Tally,     // Those, and wherever the shrimp is ever drawn.
}

// Labels each chamber. `visited` has every cell that the shrimp will be in, so that the labels can
// keep out of its way from the start.
pub fn Labels.new(scene: Scene, opening: Story, visited: Set<Spot>, stage: Stage) -> Labels {
  (width, height) = (stage.width / stage.zoom, stage.height / stage.zoom)
  var placed = Layout.new(width, height, near: 2 * stage.scale / stage.zoom)
  var landmarks = Tally.new(width, height)
  samples = Material.all.filter_map(material => sample_of(material, opening, stage, placed))
  for spot in scene.chambers.join([]) + samples { landmarks.add(cell_rect(stage, spot)) }
  var haunts = copy landmarks
  for spot in visited { haunts.add(shrimp_rect(stage, spot)) }

  for index, chamber in scene.chambers {
    text = if scene.names.get(index) is some(name) { "{index + 1} {name}" } else { "{index + 1}" }
    placed.add(text, chamber.map(spot => cell_rect(stage, spot)), [], haunts)
  }

  Labels { stage, layout: placed, landmarks, haunts }
}

// Moves any label that would cover the shrimp, the lookout, its alarm mark or the ring.
pub fn Labels.make_way(edit self, story: Story, ring: Ring?) {
  var actors = animal_rects(@stage, story)
  if ring is some(Ring { center, radius, .. }) {
    actors.push(dots_under(@stage, center - vec2(radius, radius), center + vec2(radius, radius)))
  }

  @layout.step_aside(actors, @haunts)
}

// These labels, and the title's: one for each material that the tank has, and one for each animal.
pub fn Labels.with_key(self, story: Story) -> Labels {
  var placed = copy @layout
  actors = animal_rects(@stage, story)
  for material in Material.all {
    spot = sample_of(material, story, @stage, placed) else continue
    Spot { x, y } = cell_rect(@stage, spot).middle()
    placed.add(material.name, [Rect { left: x, top: y, right: x, bottom: y }], actors, @landmarks)
  }

  placed.add("shrimp", [cell_rect(@stage, story.tank.shrimp)], actors, @landmarks)

  // In shallow water or a narrow tank, the lookout may be beyond the glass.
  size = vec2(F32(story.tank.cells.width), F32(story.tank.cells.height))
  (low, high) = Perch.of(story).body()
  seen = tank_rect(@stage, low.max(Vec2.zero()).min(size), high.max(Vec2.zero()).min(size))
  placed.add("lookout", [seen], actors, @landmarks)
  Labels { ..self, layout: placed }
}

// The cell that shows a material best: in plain view, and among others like it. Where several do,
// the materials' samples are spread across the tank.
fn sample_of(material: Material, story: Story, stage: Stage, placed: Layout) -> Spot? {
  (cells, actors) = (story.tank.cells, animal_rects(stage, story))
  column = cells.width * (2 * Int(material) + 1) / 6
  cells.spots().filter(spot => cells.at(spot).material == material).min_by(spot => {
    rect = cell_rect(stage, spot)
    is_hidden = rect.overlap(actors) > 0 or placed.covers(rect)
    alike = Direction.all.count(way => cells.get(spot.toward(way))?.material == material)
    (is_hidden, story.plan.is_in_chamber(spot), -alike, (spot.x - column).abs())
  })
}

fn animal_rects(stage: Stage, story: Story) -> List<Rect> {
  (low, high) = Perch.of(story).reach()
  [shrimp_rect(stage, story.tank.shrimp), tank_rect(stage, low, high)]
}

fn shrimp_rect(stage: Stage, spot: Spot) -> Rect {
  reach = vec2(picture.shrimp_reach, picture.shrimp_reach)
  tank_rect(stage, picture.middle(spot) - reach, picture.middle(spot) + reach)
}

fn cell_rect(stage: Stage, spot: Spot) -> Rect {
  tank_rect(stage, picture.middle(spot) - vec2(0.5, 0.5), picture.middle(spot) + vec2(0.5, 0.5))
}

// The corners are in cells.
fn tank_rect(stage: Stage, low: Vec2, high: Vec2) -> Rect {
  dots_under(stage, stage.pixel_at(low), stage.pixel_at(high))
}

// The corners are in pixels.
fn dots_under(stage: Stage, low: Vec2, high: Vec2) -> Rect {
  (from, to) = (low / F32(stage.zoom), high / F32(stage.zoom))
  Rect {
    left: from.x.floor().to_int_clamped(),
    top: from.y.floor().to_int_clamped(),
    right: to.x.ceil().to_int_clamped(),
    bottom: to.y.ceil().to_int_clamped(),
  }
}

// Light letters and lines on the strip's dark color, which can be read on any ground.
pub fn Labels.paint(self, edit canvas: Canvas) {
  zoom = @stage.zoom
  for label in @layout.labels { paint_line(edit canvas, label.place, F32(zoom)) }
  for label in @layout.labels {
    Rect { left, top, right, bottom } = label.place.plate
    canvas.paste(
      palette.blank((right - left) * zoom, (bottom - top) * zoom),
      left * zoom,
      top * zoom,
    )
    (x, y) = (left + layout.padding, (top + bottom - font.letter_height) / 2)
    font.write(edit canvas, label.text, x * zoom, y * zoom, zoom, palette.calm)
  }
}

fn paint_line(edit canvas: Canvas, place: Place, zoom: F32) {
  end = place.plate.nearest(place.tip)
  if end == place.tip { return }

  // It runs through the middles of dots, or it would be blurred.
  pose = Pose { origin: vec2(zoom, zoom) / 2.0, across: vec2(zoom, 0.0), down: vec2(0.0, zoom) }
  (from, to) = (vec2(F32(end.x), F32(end.y)), vec2(F32(place.tip.x), F32(place.tip.y)))
  for (radius, ink) in [(F32(1.2), palette.paper), (F32(0.6), palette.calm)] {
    canvas.stroke(pose, from, to, radius, ink.opaque())
    canvas.dot(pose, to, radius + 0.7, ink.opaque())
  }
}
