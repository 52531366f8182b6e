// Paints the water and the cutaway ground. Each pixel blends the four cells around it, which
// rounds the grid into slopes and tunnels.
import shading { Rgb, Vec2, noise, saturate, smoothstep, vec2 }
import ./canvas { Canvas, color }
import ./cell { Cell }
import ./grid { Spot }
import ./tank { Tank }

const shallows = color(0x58c4d4)
const deeps = color(0x15688f)
const sunlight = color(0xe0fbf4)
const back_wall = color(0x38281f)
const sand = color(0xe9cf96)
const packed_sand = color(0xc9a468)
const mud = color(0x7a5540)
const pellet = color(0x8f6446)
const stone = color(0x8b939c)

// What's around a point. Apart from `facing`, each is a share from 0 to 1.
type Blend {
  shares: [F32; 6] = [0.0; 6],  // For each kind of Cell.
  hollow: F32 = 0.0,            // Open, and inside the burrow.
  facing: F32 = 0.0,            // Positive at the top of a mass, and negative at its underside.
}

fn Blend.share(self, cell: Cell) -> F32 { @shares[Int(cell)] }

// `phase` moves the sunbeams.
pub fn paint(edit canvas: Canvas, tank: Tank, phase: F32) {
  scale = canvas.scale
  canvas.pixels.parallel_chunks(canvas.width, (first, edit row) => {
    y = (F32(first / row.size) + 0.5) / scale
    for x in 0..row.size {
      row[x] = shade(tank, vec2((F32(x) + 0.5) / scale, y), scale, phase)
    }
  })
}

fn shade(tank: Tank, point: Vec2, scale: F32, phase: F32) -> Rgb {
  wobble = vec2(noise(point * 1.3), noise(point * 1.3 + vec2(31.0, 17.0))) - vec2(0.5, 0.5)
  blend = blend_at(tank, point + wobble * 0.3)
  solid = 1.0 - blend.share(:water)
  cover = saturate((solid - 0.5) * scale * 0.7 + 0.5)
  if cover == 1.0 { return ground(blend, point) }

  wall = back_wall * (0.85 + 0.4 * noise(point * 2.5) - 0.8 * solid)
  open = water(point, F32(tank.cells.height), phase).mix(wall, blend.hollow / blend.share(:water))
  if cover == 0.0 { open } else { open.mix(ground(blend, point), cover) }
}

fn blend_at(tank: Tank, point: Vec2) -> Blend {
  corner = vec2((point.x - 0.5).floor(), (point.y - 0.5).floor())
  across = smoothstep(0.5, 1.5, point.x - corner.x)
  down = smoothstep(0.5, 1.5, point.y - corner.y)
  var blend = Blend {}
  for (dx, dy) in [(0, 0), (1, 0), (0, 1), (1, 1)] {
    // The cells at the edge carry on past the glass.
    spot = Spot {
      x: (corner.x + F32(dx)).to_int_clamped(0, tank.cells.width - 1),
      y: (corner.y + F32(dy)).to_int_clamped(0, tank.cells.height - 1),
    }

    column_share = if dx == 0 { 1.0 - across } else { across }
    share = column_share * if dy == 0 { 1.0 - down } else { down }
    cell = tank.cells.at(spot)
    blend.shares[Int(cell)] += share
    if cell != :water {
      blend.facing += column_share * down * (1.0 - down) * if dy == 0 { -4.0 } else { 4.0 }
    } else if not tank.is_outside(spot) {
      blend.hollow += share
    }
  }

  blend
}

fn water(point: Vec2, height: F32, phase: F32) -> Rgb {
  depth = saturate(point.y / (0.55 * height))
  beam = smoothstep(0.45, 0.95, noise(vec2((point.x + 0.4 * point.y) * 0.3, phase)))
  ripple = 0.25 + 0.25 * noise(vec2(point.x * 0.8, phase * 5.0))
  glint = smoothstep(ripple + 0.15, ripple - 0.15, point.y)
  shallows.mix(deeps, depth).mix(sunlight, 0.22 * beam * (1.0 - 0.8 * depth) + 0.35 * glint)
}

fn ground(blend: Blend, point: Vec2) -> Rgb {
  grit = noise(point * 7.0) - 0.5
  sandy = blend.share(:sand) + blend.share(:packed_sand)
  most = max(max(sandy, blend.share(:mud)), max(blend.share(:mud_pellet), blend.share(:stone)))
  lit = if most == blend.share(:stone) {
    stone * (0.5 + 0.4 * smoothstep(0.45, 0.9, most) + 0.25 * noise(point * 1.1) + 0.08 * grit)
  } else if most == blend.share(:mud_pellet) {
    pellet * (0.7 + 0.4 * most + 0.12 * grit)
  } else if most == sandy {
    strata = noise(vec2(point.x * 0.12, point.y * 1.4)) - 0.5
    packing = smoothstep(0.2, 0.8, blend.share(:packed_sand) / sandy)
    sand.mix(packed_sand, packing) * (0.97 + 0.17 * grit + 0.08 * strata)
  } else {
    mud * (0.82 + 0.3 * noise(vec2(point.x * 0.2, point.y * 2.2)) + 0.08 * grit)
  }

  lit * (1.0 + 0.14 * blend.facing)
}
