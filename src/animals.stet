// Drawings of the animals. Each faces along its pose's x axis, with its belly toward y.
import shading { Rgba, Vec2, sin, vec2 }
import ./canvas { Canvas, Pose, color }
import ./cell { Cell }
import ./lookout { Predator }

const ink = color(0x1b1b24).opaque()
const white = color(0xffffff).opaque()

fn eye(edit canvas: Canvas, pose: Pose, center: Vec2, radius: F32) {
  canvas.dot(pose, center, radius, white)
  canvas.dot(pose, center + vec2(0.2 * radius, 0.0), 0.62 * radius, ink)
}

const shell = color(0xf2542d).opaque()
const shell_band = color(0xffe3c9).opaque()
const limb = color(0xff9461).opaque()

// A pistol shrimp, with its load in its claws. `beat` moves its legs and antennae.
pub fn shrimp(edit canvas: Canvas, pose: Pose, load: [Cell], beat: F32) {
  for leg in 0..4 {
    hip = vec2(0.2 - 0.2 * F32(leg), 0.1)
    canvas.stroke(pose, hip, hip + vec2(0.13 * sin(beat + 2.0 * F32(leg)), 0.36), 0.035, limb)
  }

  canvas.triangle(pose, vec2(-0.85, 0.05), vec2(-1.4, 0.1), vec2(-1.1, 0.48), shell)
  for segment in reverse 0..6 {
    back = F32(segment)
    center = vec2(-0.2 - 0.15 * back, -0.08 + 0.009 * back * back)
    canvas.dot(pose, center, 0.29 - 0.025 * back, if segment % 2 == 0 { shell_band } else { shell })
  }

  canvas.ellipse(pose, vec2(0.12, -0.05), vec2(0.44, 0.29), shell)
  for (bend, tip) in [(vec2(0.95, -0.42), vec2(1.45, -0.4)), (vec2(0.6, -0.6), vec2(-0.1, -0.75))] {
    canvas.stroke(pose, vec2(0.45, -0.12), bend, 0.022, shell_band)
    canvas.stroke(pose, bend, tip + vec2(0.0, 0.12 * sin(beat)), 0.018, shell_band)
  }

  for index, grain in load {
    center = vec2(0.95 + 0.14 * F32(index % 2), 0.25 - 0.2 * F32(index))
    canvas.dot(pose, center, 0.24, ink.rgb().with_alpha(0.6))
    canvas.dot(
      pose,
      center,
      0.2,
      color(if grain.material == :mud { 0x9c6f4e } else { 0xf4dda6 }).opaque(),
    )
  }

  canvas.ellipse(pose, vec2(0.62, 0.22), vec2(0.3, 0.15), limb)
  eye(edit canvas, pose, vec2(0.36, -0.18), 0.11)
}

const goby_skin = color(0xffd93b).opaque()
const goby_fin = color(0xffefa0).with_alpha(0.85)
const goby_spot = color(0x3fb6f0).opaque()

// The lookout, a watchman goby. It raises its fin when it's alarmed.
pub fn goby(edit canvas: Canvas, pose: Pose, is_alarmed: Bool, beat: F32) {
  fin_top = vec2(-0.1, if is_alarmed { -1.15 } else { -0.7 })
  canvas.triangle(pose, vec2(0.5, -0.2), fin_top, vec2(-0.4, -0.1), goby_fin)
  canvas.ellipse(pose, vec2(-0.6, 0.0), vec2(0.45, 0.38), goby_fin)
  canvas.ellipse(pose, vec2(-1.4, 0.06 * sin(beat)), vec2(0.4, 0.3), goby_fin)
  canvas.ellipse(pose, vec2(-0.15, 0.0), vec2(1.1, 0.29), goby_skin)
  canvas.ellipse(pose, vec2(0.6, 0.0), vec2(0.52, 0.37), goby_skin)
  for spot in 0..6 {
    canvas.dot(pose, vec2(0.45 - 0.22 * F32(spot), 0.1 * sin(2.3 * F32(spot))), 0.05, goby_spot)
  }

  canvas.ellipse(pose, vec2(0.2, 0.33), vec2(0.26, 0.13), goby_fin)
  canvas.stroke(pose, vec2(1.06, 0.08), vec2(0.8, 0.17), 0.025, ink)
  eye(edit canvas, pose, vec2(0.75, -0.2), 0.17)
}

// An exclamation mark.
pub fn alarm(edit canvas: Canvas, pose: Pose) {
  canvas.dot(pose, Vec2.zero(), 0.75, color(0xe02d2d).opaque())
  canvas.stroke(pose, vec2(0.0, -0.4), vec2(0.0, 0.08), 0.11, white)
  canvas.dot(pose, vec2(0.0, 0.42), 0.12, white)
}

// How far the longest predator reaches from its middle, in cells.
pub const predator_reach: F32 = 6.5

// `length` and `girth` are the body's radii, and `fin` is the height of its fins.
data Build { length: F32, girth: F32, fin: F32, back: Int, belly: Int, marks: Int }

table build_of(kind: Predator) -> Build {
  :shark     => Build { length: 4.6, girth: 1.0, fin: 1.4, back: 0x4a6076, belly: 0xcfdbe2, marks: 0 }
  :grouper   => Build { length: 3.3, girth: 1.45, fin: 0.7, back: 0x8c3f3a, belly: 0xc98466, marks: 14 }
  :barracuda => Build { length: 4.6, girth: 0.58, fin: 0.7, back: 0x7d97a3, belly: 0xe6eef0, marks: 8 }
}

pub fn predator(edit canvas: Canvas, pose: Pose, kind: Predator, beat: F32) {
  Build { length, girth, fin, back, belly, marks } = build_of(kind)
  skin = color(back).opaque()
  shadow = (color(back) * 0.65).opaque()
  tail = -length - 1.3 + 0.3 * sin(beat)
  for tip in [vec2(tail, -0.4 - fin), vec2(tail + 0.3, 0.7 + 0.4 * fin)] {
    canvas.triangle(pose, vec2(0.9 - length, 0.0), tip, vec2(-length - 0.5, 0.0), skin)
  }

  canvas.triangle(pose, vec2(1.3, -0.7 * girth), vec2(-0.9, -girth - fin), vec2(-1.0, 0.0), skin)
  canvas.ellipse(pose, vec2(-0.3 * length, 0.0), vec2(0.75 * length, 0.55 * girth), skin)
  canvas.ellipse(pose, vec2(0.2 * length, 0.0), vec2(0.8 * length, girth), skin)
  canvas.ellipse(
    pose,
    vec2(0.24 * length, 0.47 * girth),
    vec2(0.62 * length, 0.5 * girth),
    color(belly).opaque(),
  )
  for mark in 0..marks {
    x = length * (0.45 - 0.9 * F32(mark) / F32(marks))
    canvas.dot(pose, vec2(x, girth * (0.28 * sin(2.4 * F32(mark)) - 0.2)), 0.13, shadow)
  }

  canvas.triangle(
    pose,
    vec2(1.7, 0.4 * girth),
    vec2(-0.2, 0.7 * girth + fin),
    vec2(0.6, 0.4 * girth),
    shadow,
  )
  canvas.stroke(
    pose,
    vec2(0.52 * length, -0.3 * girth),
    vec2(0.5 * length, 0.3 * girth),
    0.04,
    shadow,
  )
  canvas.stroke(
    pose,
    vec2(0.94 * length, 0.3 * girth),
    vec2(0.68 * length, 0.42 * girth),
    0.05,
    ink,
  )
  eye(edit canvas, pose, vec2(0.76 * length, -0.22 * girth), 0.18)
}
