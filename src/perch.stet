// Where the lookout and its alarm mark are drawn. The lookout isn't in the grid. It hovers beside
// the entrance, and ducks while it gives its warning. Everything here is measured in cells.
import shading { Vec2, sin, vec2 }
import ./animals
import ./canvas { Canvas, Pose }
import ./grid { Spot }
import ./plan { Plan }
import ./story { Story }

// With this many rows of water above the entrance, the lookout and its mark are always in view.
const deep_water = 5

// The room that it takes up, beside the entrance and above the ground.
const columns = 3
const rows = 3
const rows_with_mark = 4

// How far its middle is above the ground.
const hovering_height: F32 = 1.3
const bob: F32 = 0.15
const ducking_height: F32 = 0.5

// It faces the entrance with its nose up, at the angle that has this cosine and sine.
const tilt_cos: F32 = 0.98
const tilt_sin: F32 = 0.2

// How far the mark is from its middle, toward its head and up.
const mark_ahead: F32 = 0.9
const mark_above: F32 = 1.9

// `away` is a step away from the entrance, and `offset` is from that cell's left edge to the
// lookout's middle.
table Side | away: Int | offset: F32 {
  left     | -1        | -0.9
  right    | 1         | 1.9
}

// A frame is painted in two layers, with the shrimp between them.
pub type Layer = behind_shrimp | over_shrimp

pub type Perch {
  column: Int,  // The entrance's.
  side: Side,
  floor: Int,  // The row that it stays above.
  is_warned: Bool,
  mark_layer: Layer,
}

pub fn Perch.of(story: Story) -> Perch {
  (spot, is_warned) = (landmark(story.plan), story.tank.is_warned)
  side = side_for(spot.x, story.tank.cells.width)

  // It rises with a rock or a heap under its body or its tail.
  tail = spot.x + columns * side.away
  ground = min(spot.y, min(story.tank.surface(tail - side.away), story.tank.surface(tail)))
  perch = Perch { column: spot.x, side, floor: ground, is_warned, mark_layer: :behind_shrimp }
  if not is_deep(story.plan) { return perch }

  // In deep water the mark has to be whole. So the lookout stops short of the top, even if that
  // leaves it in front of the ground, and not even the shrimp may hide the mark.
  room = if is_warned { rows_with_mark } else { rows }
  Perch { ..perch, floor: max(ground, room), mark_layer: :over_shrimp }
}

// The cell that the lookout and the predators go by. Until there's an entrance, it's on the seabed
// in deep water, and at the @ in shallow.
pub fn landmark(plan: Plan) -> Spot {
  if plan.entrance is some(entrance) { return entrance }
  if is_deep(plan) { Spot { x: plan.start.x, y: plan.seabed - 1 } } else { plan.start }
}

fn is_deep(plan: Plan) -> Bool { (plan.entrance?.y else plan.seabed) >= deep_water }

// It's on the entrance's right, unless only the left has room.
fn side_for(column: Int, width: Size) -> Side {
  if column >= width - columns and column >= columns { :left } else { :right }
}

// `beat` makes it bob, unless it's ducking.
pub fn Perch.pose(self, beat: F32 = 0.0) -> Pose {
  height = if @is_warned { ducking_height } else { hovering_height + bob * sin(0.2 * beat) }
  Pose {
    origin: vec2(F32(@column) + @side.offset, F32(@floor) - height),
    across: vec2(tilt_cos * @facing(), -tilt_sin),
    down: vec2(tilt_sin * @facing(), tilt_cos),
  }
}

// It's 1 if the lookout faces right, and -1 if it faces left.
fn Perch.facing(self) -> F32 { F32(-@side.away) }

// Paints whatever belongs in this layer.
pub fn Perch.paint(self, edit canvas: Canvas, layer: Layer, beat: F32) {
  pose = @pose(beat)
  if layer == :behind_shrimp { animals.goby(edit canvas, pose, @is_warned, beat) }
  if @is_warned and layer == @mark_layer {
    above_head = pose.origin + vec2(mark_ahead * @facing(), -mark_above)
    animals.alarm(edit canvas, Pose { origin: above_head })
  }
}

// The corners of its body alone, which is what its label points to.
pub fn Perch.body(self) -> (Vec2, Vec2) {
  (middle, radii) = (@pose().origin, vec2(1.2, 0.5))
  (middle - radii, middle + radii)
}

// The corners of all that a label mustn't cover: its body, its tail, its fins and any mark.
pub fn Perch.reach(self) -> (Vec2, Vec2) {
  (middle, sideways, below) = (@pose().origin, F32(1.9), F32(0.8))
  above: F32 = if @is_warned { 2.7 } else { 1.1 }
  (middle - vec2(sideways, above), middle + vec2(sideways, below))
}
