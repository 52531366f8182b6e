// Puts one frame together.
import shading { Rgba, Vec2, sin, vec2 }
import ./animals
import ./canvas { Canvas, Pose, color }
import ./caption
import ./cell { Cell }
import ./grid { Direction, Grid, Spot }
import ./lookout { Visit }
import ./perch { Perch }
import ./story { Story }
import ./tank { Tank }
import ./terrain
import ./strip

// Pixels to a cell.
pub type Scale = Int where 1 <= it <= 256, "must be from 1 to 256"

// The most pixels that a tank may be wide or high, without its caption.
pub const max_side = 8192

pub spec fn fits(cells: Grid<Cell>, scale: Int) -> Bool {
  cells.width * scale <= 8192 and cells.height * scale <= 8192
}

// It's 0 for a drawing that's too large for any scale.
pub fn largest_scale(cells: Grid<Cell>) -> Int {
  claim every scale: Int { fits(cells, scale) == (scale <= result) }

  max_side / max(cells.width, cells.height)
}

const silt = color(0xf4e3b8)
const dust_seconds = 10

// How far the shrimp is drawn from the middle of its cell, in cells.
pub const shrimp_reach: F32 = 1.8

// A frame stands for many seconds, so the camera remembers what has moved since the last one.
pub type Camera {
  scale: Scale,
  weed_roots: List<Spot>,
  frames: Size = 0,
  heading: Vec2 = vec2(1.0, 0.0),
  is_facing_left: Bool = false,
  trail: List<Spot> = [],
  dust: Map<Spot, Size> = Map(),  // When sand last slid from each spot.
}

// Weed grows on the stones that stand in open water at the start.
pub fn Camera.new(scale: Scale, tank: Tank) -> Camera {
  proved require fits(tank.cells, scale)

  tops = List.filled_by(tank.cells.width, x => Spot { x, y: tank.surface(x) })
  Camera { scale, weed_roots: tops.filter(spot => tank.cells.get(spot) == :stone) }
}

// Runs the story on to `time`, watching each second.
pub fn Camera.play_until(edit self, edit story: Story, time: Int) {
  proved require story.is_sound()
  claim story.is_sound() and story.time == max(old story.time, time)

  while story.time < time {
    story.tick()
    @follow(story)
  }
}

// Call this after each second of the story.
fn Camera.follow(edit self, story: Story) {
  for slide in story.slides { @dust[slide.from] = story.time }
  @dust.retain((_, time) => story.time - time < dust_seconds)
  match story.move {
    :rest => {
      ahead: Direction = if @is_facing_left { :left } else { :right }
      if story.tank.is_open(story.tank.shrimp.toward(ahead)) { @turn(ahead) }
    }
    :dig(direction) | :drop(direction) => @turn(direction)
    :walk(direction) | :wriggle(direction) => {
      @turn(direction)
      @trail.push(story.tank.shrimp)
    }
  }
}

// The body turns part of the way at each step, so it lies along a stepped slope.
fn Camera.turn(edit self, direction: Direction) {
  @heading = (@heading * 0.75 + vector(direction)).normalize_or_zero()
  if direction.dx != 0 { @is_facing_left = direction.dx < 0 }
}

// A film's frame.
pub fn Camera.shoot(edit self, story: Story) -> Canvas {
  var canvas = @scenery(story)
  @finish(edit canvas, story)
  canvas.append(strip.with_news(story, canvas.width))
  canvas
}

// All that's behind the shrimp.
pub fn Camera.scenery(self, story: Story) -> Canvas {
  cells = story.tank.cells
  var canvas = Canvas(cells.width * @scale, cells.height * @scale, F32(@scale))

  // The water moves with the film's time and not the story's, or it would flicker.
  phase = F32(@frames) * 0.02
  terrain.paint(edit canvas, story.tank, phase)
  @paint_weed(edit canvas, story.tank, phase)
  paint_plan(edit canvas, story)
  @paint_motion(edit canvas)

  beat = @beat()
  for visit in story.visits.filter(visit => visit.is_in_view(story.time)) {
    animals.predator(edit canvas, predator_pose(story, visit), visit.predator, beat)
  }

  Perch.of(story).paint(edit canvas, :behind_shrimp, beat)
  canvas
}

// Paints the shrimp and all that's in front of it, and moves on to the next frame.
pub fn Camera.finish(edit self, edit canvas: Canvas, story: Story) {
  belly = @heading.perpendicular() * if @is_facing_left { -1.0 } else { 1.0 }
  pose = Pose { origin: middle(story.tank.shrimp), across: @heading * 1.15, down: belly * 1.15 }
  animals.shrimp(edit canvas, pose, story.tank.load, @beat())
  Perch.of(story).paint(edit canvas, :over_shrimp, @beat())

  @frames += 1
  @trail.clear()
  @dust.clear()
}

fn Camera.beat(self) -> F32 { F32(@frames) * 0.9 }

// A fading streak where the shrimp has been, and a cloud where sand has slid.
fn Camera.paint_motion(self, edit canvas: Canvas) {
  trail = @trail.last_items(16)
  for index in 1..trail.size {
    streak = color(0xff9461).with_alpha(0.3 * F32(index) / F32(trail.size))
    canvas.stroke(
      Pose { origin: Vec2.zero() },
      middle(trail[index - 1]),
      middle(trail[index]),
      0.1,
      streak,
    )
  }

  for spot, _ in @dust {
    canvas.dot(Pose { origin: middle(spot) }, Vec2.zero(), 0.6, silt.with_alpha(0.16))
  }
}

// A predator crosses the upper water from edge to edge. In shallow water it's drawn smaller.
fn predator_pose(story: Story, visit: Visit) -> Pose {
  water = F32(perch.landmark(story.plan).y + 1)
  size = min(water / 12.0, 1.5)
  progress = F32(story.time - visit.arrives) / F32(visit.stays)
  way: F32 = if visit.is_from_left { 1.0 } else { -1.0 }
  half_width = F32(story.tank.cells.width) / 2.0
  x = half_width + way * (2.0 * progress - 1.0) * (half_width + size * animals.predator_reach)
  y = water * (0.28 + 0.08 * sin(progress * 3.14))
  Pose { origin: vec2(x, y), across: vec2(way * size, 0.0), down: vec2(0.0, size) }
}

pub fn middle(spot: Spot) -> Vec2 { vec2(F32(spot.x) + 0.5, F32(spot.y) + 0.5) }

fn vector(direction: Direction) -> Vec2 { vec2(F32(direction.dx), F32(direction.dy)) }

fn Camera.paint_weed(self, edit canvas: Canvas, tank: Tank, phase: F32) {
  for root in @weed_roots {
    if not tank.is_open(root.toward(:up)) { continue }  // A heap has buried it.
    luck = shading.random(root.x)
    green = color(0x2e8b57).mix(color(0x7cc96b), luck).opaque()
    var joint = middle(root) - vec2(0.0, 0.35)
    for part in 0..(3.0 + 6.0 * luck).to_int_clamped() {
      next = joint + vec2(0.16 * sin(6.0 * phase + 0.9 * F32(part) + 9.0 * luck), -0.42)
      canvas.stroke(Pose { origin: Vec2.zero() }, joint, next, 0.15 - 0.012 * F32(part), green)
      joint = next
    }
  }
}

// Dashes around what's left of each chamber, and dots along the rest of the tunnel.
fn paint_plan(edit canvas: Canvas, story: Story) {
  for chamber in story.plan.chambers {
    for spot in chamber.filter(spot => is_untouched(story, spot)) {
      for direction in Direction.all {
        if story.plan.is_in_chamber(spot.toward(direction)) { continue }
        pose = Pose { origin: middle(spot) + vector(direction) * 0.5 }
        dash = vector(direction).perpendicular() * 0.22
        canvas.stroke(pose, -dash, dash, 0.06, chalk(story, spot))
      }
    }
  }

  for spot in story.plan.tunnel.filter(spot => is_untouched(story, spot)) {
    canvas.dot(Pose { origin: middle(spot) }, Vec2.zero(), 0.13, chalk(story, spot))
  }
}

fn chalk(story: Story, spot: Spot) -> Rgba {
  color(if story.tank.cells.at(spot).material == :sand { 0x1d5f7a } else { 0xffffff })
    .with_alpha(0.7)
}

fn is_untouched(story: Story, spot: Spot) -> Bool {
  story.tank.zones.at(spot) == :undug and not story.tank.is_open(spot)
}
