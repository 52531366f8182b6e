// Puts one frame together.
import shading { Vec2, vec2 }
import ./canvas { Canvas, Pose, color }
import ./grid { Direction, Spot }
import ./story { Story }
import ./terrain

// Pixels to a cell.
pub type Scale = Int where 1 <= it <= 256, "must be from 1 to 256"

const chalk = color(0xffffff).with_alpha(0.6)

pub type Camera { scale: Scale, frames: Size = 0 }

pub fn Camera.new(scale: Scale) -> Camera { Camera { scale } }

pub fn Camera.shoot(edit self, story: Story) -> Canvas {
  cells = story.tank.cells
  var canvas = Canvas(cells.width * @scale, cells.height * @scale, F32(@scale))

  // The water moves with the film's time and not the story's, or it would flicker.
  phase = F32(@frames) * 0.02
  terrain.paint(edit canvas, story.tank, phase)
  paint_plan(edit canvas, story)
  @frames += 1
  canvas
}

fn middle(spot: Spot) -> Vec2 { vec2(F32(spot.x) + 0.5, F32(spot.y) + 0.5) }

fn vector(direction: Direction) -> Vec2 { vec2(F32(direction.dx), F32(direction.dy)) }

// Dashes around what's left of each chamber, and dots along the rest of the tunnel.
fn paint_plan(edit canvas: Canvas, story: Story) {
  for chamber in story.plan.chambers {
    for spot in chamber.filter(spot => is_untouched(story, spot)) {
      for direction in Direction.all {
        if story.plan.is_in_chamber(spot.toward(direction)) { continue }
        pose = Pose { origin: middle(spot) + vector(direction) * 0.5 }
        dash = vector(direction).perpendicular() * 0.22
        canvas.stroke(pose, -dash, dash, 0.05, chalk)
      }
    }
  }

  for spot in story.plan.tunnel.filter(spot => is_untouched(story, spot)) {
    canvas.dot(Pose { origin: middle(spot) }, Vec2.zero(), 0.12, chalk)
  }
}

fn is_untouched(story: Story, spot: Spot) -> Bool {
  story.tank.zones.at(spot) == :undug and not story.tank.is_open(spot)
}
