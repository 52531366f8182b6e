// The colors of all that's written: the strip, the labels and the ring. A show's stage has the same
// dark color around its tank.
import ./canvas { Canvas, color }

pub const paper = color(0x10222e)
pub const figures = color(0x8fc4d4)  // The ink for the clock and the counts.
pub const calm = color(0xf4e9cf)     // The usual ink.
pub const urgent = color(0xff8f73)   // The strip's ink during a warning or a fall.

// A canvas of paper, whose shapes are measured in pixels.
pub fn blank(width: Size, height: Size) -> Canvas {
  Canvas { width, height, scale: 1.0, pixels: List.filled(width * height, paper) }
}
