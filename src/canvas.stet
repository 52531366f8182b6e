// A picture in memory, with smooth-edged shapes to paint on it. Colors are plain sRGB values.
import shading { Rgb, Rgba, Vec2, rgb, saturate, vec2 }

// Shapes are measured in cells, each of which is `scale` pixels wide.
pub data Canvas { width: Size, height: Size, scale: F32, pixels: List<Rgb> }

pub fn Canvas.new(width: Size, height: Size, scale: F32) -> Canvas {
  Canvas { width, height, scale, pixels: List.filled(width * height, shading.black) }
}

// A color written as 0xrrggbb.
pub fn color(hex: Int) -> Rgb {
  rgb(F32(hex >> 16), F32((hex >> 8) & 255), F32(hex & 255)) / 255.0
}

// Where a drawing's own x and y axes lie on the canvas. They're at right angles and equally long.
pub data Pose { origin: Vec2, across: Vec2 = vec2(1.0, 0.0), down: Vec2 = vec2(0.0, 1.0) }

// Paints wherever `distance` is negative. The shape has to fit in the box from `low` to `high`.
fn Canvas.fill(
  edit self,
  pose: Pose,
  low: Vec2,
  high: Vec2,
  paint: Rgba,
  distance: fn(Vec2) -> F32,
) {
  zoom = pose.across.length()
  middle = low.mix(high, 0.5)
  center = (pose.origin + pose.across * middle.x + pose.down * middle.y) * @scale
  reach = (high - middle).length() * zoom * @scale + 2.0
  for y in (center.y - reach).to_int_clamped(0, @height)..(center.y + reach).to_int_clamped(
    0,
    @height,
  ) {
    for x in (center.x - reach).to_int_clamped(0, @width)..(center.x + reach).to_int_clamped(
      0,
      @width,
    ) {
      offset = vec2(F32(x) + 0.5, F32(y) + 0.5) / @scale - pose.origin
      point = vec2(offset.dot(pose.across), offset.dot(pose.down)) / (zoom * zoom)
      cover = saturate(0.5 - distance(point) * zoom * @scale)
      edit pixel = @pixels[y * @width + x]
      pixel = pixel.mix(paint.rgb(), cover * paint.a)
    }
  }
}

pub fn Canvas.ellipse(edit self, pose: Pose, center: Vec2, radii: Vec2, paint: Rgba) {
  @fill(pose, center - radii, center + radii, paint, point => {
    unit = (point - center).over(radii)
    slope = unit.over(radii).length()
    if slope == 0.0 { -radii.y } else { unit.length() * (unit.length() - 1.0) / slope }
  })
}

pub fn Canvas.dot(edit self, pose: Pose, center: Vec2, radius: F32, paint: Rgba) {
  @ellipse(pose, center, vec2(radius, radius), paint)
}

// The outline of a circle around the pose's origin.
pub fn Canvas.circle(edit self, pose: Pose, radius: F32, thickness: F32, paint: Rgba) {
  reach = vec2(radius + thickness, radius + thickness)
  @fill(pose, -reach, reach, paint, point => (point.length() - radius).abs() - thickness / 2.0)
}

// A line with round ends, between two different points.
pub fn Canvas.stroke(edit self, pose: Pose, from: Vec2, to: Vec2, radius: F32, paint: Rgba) {
  margin = vec2(radius, radius)
  @fill(pose, from.min(to) - margin, from.max(to) + margin, paint, point => {
    along = saturate((point - from).dot(to - from) / (to - from).length_squared())
    (point - from.mix(to, along)).length() - radius
  })
}

pub fn Canvas.triangle(edit self, pose: Pose, a: Vec2, b: Vec2, c: Vec2, paint: Rgba) {
  turn = (b - a).cross(c - a).sign()
  @fill(pose, a.min(b).min(c), a.max(b).max(c), paint, point => {
    max(max(turn * beside(point, a, b), turn * beside(point, b, c)), turn * beside(point, c, a))
  })
}

// How far a point is to one side of a line.
fn beside(point: Vec2, from: Vec2, to: Vec2) -> F32 {
  (point - from).cross(to - from) / (to - from).length()
}

// Copies another canvas onto this one, with its top left corner at the pixel that's given.
pub fn Canvas.paste(edit self, other: Canvas, left: Size, top: Size) {
  require left + other.width <= @width and top + other.height <= @height

  for y in 0..other.height {
    for x in 0..other.width {
      @pixels[(top + y) * @width + left + x] = other.pixels[y * other.width + x]
    }
  }
}

// The reverse of `paste`: fills another canvas from this one.
pub fn Canvas.copy_into(self, edit other: Canvas, left: Size, top: Size) {
  require left + other.width <= @width and top + other.height <= @height

  for y in 0..other.height {
    for x in 0..other.width {
      other.pixels[y * other.width + x] = @pixels[(top + y) * @width + left + x]
    }
  }
}

// Adds another canvas under this one.
pub fn Canvas.append(edit self, below: Canvas) {
  require below.width == @width

  @pixels.extend(below.pixels)
  @height += below.height
}

pub fn Canvas.to_ppm(self) -> List<u8> {
  var bytes = concat(["P6\n{@width} {@height}\n255\n"])
  bytes.reserve(3 * @pixels.size)
  for pixel in @pixels {
    for level in [pixel.r, pixel.g, pixel.b] {
      bytes.push(u8((level * 255.0 + 0.5).to_int_clamped(0, 255)))
    }
  }

  bytes
}
