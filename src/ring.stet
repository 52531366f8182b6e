// The ring around the cell that a caption names.
import shading { Vec2, vec2 }
import ./canvas { Canvas, Pose }
import ./caption
import ./grid { Spot }
import ./screen { Stage }
import ./palette

// In pixels. The radius reaches the ring's outer edge.
pub data Ring { center: Vec2, radius: F32, thickness: F32 }

// Near an edge of the stage it shrinks, and if that would make it too small to see, it moves in.
pub fn Ring.around(spot: Spot, stage: Stage) -> Ring {
  (cell, dot) = (F32(stage.scale), F32(stage.zoom))
  size = vec2(F32(stage.width), F32(stage.height))
  middle = stage.pixel_at(vec2(F32(spot.x) + 0.5, F32(spot.y) + 0.5))
  room = middle.min(size - middle)
  wanted = min(cell + 4.0 * dot, max(min(room.x, room.y), 5.0 * dot))
  radius = min(wanted, min(size.x, size.y) / 2.0)
  reach = vec2(radius, radius)
  Ring { center: middle.max(reach).min(size - reach), radius, thickness: 4.0 * dot }
}

// It's light with dark edges, so that it shows on any ground.
pub fn Ring.paint(self, edit canvas: Canvas) {
  (pose, middle) = (Pose { origin: @center }, @radius - @thickness / 2.0)
  canvas.circle(pose, middle, @thickness, palette.paper.opaque())
  canvas.circle(pose, middle, @thickness / 2.0, palette.calm.opaque())
}
