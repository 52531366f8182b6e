const red = color(0xff0000).opaque()

fn painted_area(canvas: Canvas) -> F32 {
  canvas.pixels.sum(pixel => pixel.r) / (canvas.scale * canvas.scale)
}

test "a PPM has its header, and then three bytes for each pixel" {
  var canvas = Canvas(2, 1, 1.0)
  canvas.pixels[1] = color(0x414243)
  expect canvas.to_ppm() == "P6\n2 1\n255\n\0\0\0ABC".bytes
}

test "each shape covers its area, however it's turned" {
  pose = each(
    Pose { origin: vec2(2.0, 2.0) },
    Pose { origin: vec2(2.0, 2.0), across: vec2(0.6, 0.8), down: vec2(0.8, -0.6) },
  )
  var oval = Canvas(80, 80, 20.0), line = Canvas(80, 80, 20.0), wedge = Canvas(80, 80, 20.0)
  oval.ellipse(pose, vec2(0.5, 0.0), vec2(1.0, 0.5), red)
  line.stroke(pose, vec2(-1.0, 0.0), vec2(1.0, 0.0), 0.5, red)
  wedge.triangle(pose, vec2(0.0, 0.0), vec2(1.0, 0.0), vec2(0.0, 1.0), red)
  expect painted_area(oval).is_near(1.571, 0.02)
  expect painted_area(line).is_near(2.785, 0.02)
  expect painted_area(wedge).is_near(0.5, 0.02)
}

test "a shape is cut off at the edge" {
  var canvas = Canvas(80, 80, 20.0)
  canvas.dot(Pose { origin: vec2(4.0, 0.0) }, vec2(0.0, 0.0), 1.0, red)
  expect painted_area(canvas).is_near(0.785, 0.02)
}
