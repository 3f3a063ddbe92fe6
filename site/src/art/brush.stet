// The few strokes from which every paper is decorated.
import browser
import math { tau }
import random { Rng }

// Everything is drawn in these units, whatever the size of the screen.
pub const sheet_width = 1200.0
pub const sheet_height = 720.0

pub type Pen = OffscreenCanvasRenderingContext2D

pub fn between(edit rng: Rng, low: F64, high: F64) -> F64 { low + (high - low) * rng.float() }

// A line that wanders across the sheet without repeating. Each paper has some, so that a strip's
// edge gives a clue to its neighbor even where there's no writing.
pub type Wave { level: F64, swing: F64, length: F64, phase: F64, ripple_phase: F64 }

pub fn Wave.new(edit rng: Rng, level: F64, swing: F64, length: F64) -> Wave {
  Wave { level, swing, length, phase: rng.float() * tau, ripple_phase: rng.float() * tau }
}

pub fn Wave.y_at(self, x: F64) -> F64 {
  angle = x / @length * tau
  @level + @swing * (0.7 * (angle + @phase).sin() + 0.3 * (angle * 2.37 + @ripple_phase).sin())
}

pub fn Wave.stroke(self, pen: Pen, color: Str, width: F64) {
  @trace(pen)
  stroke(pen, color, width)
}

pub fn Wave.fill_below(self, pen: Pen, color: Str) {
  @trace(pen)
  pen.line_to(sheet_width, sheet_height)
  pen.line_to(0, sheet_height)
  pen.fill_style = color
  pen.fill()
}

fn Wave.trace(self, pen: Pen) {
  pen.begin_path()
  for x in 0..=1200 by 6 { pen.line_to(x, @y_at(F64(x))) }
}

// Covers the sheet with colors that blend from left to right, which hints at where a strip belongs.
pub fn wash(pen: Pen, colors: [Str]) {
  blend = pen.create_linear_gradient(0, 0, sheet_width, 0)
  for i, color in colors { blend.add_color_stop(F64(i) / F64(colors.size - 1), color) }
  pen.fill_style = blend
  pen.fill_rect(0, 0, sheet_width, sheet_height)
}

pub fn disc(pen: Pen, color: Str, x: F64, y: F64, radius: F64) {
  oval(pen, color, x, y, radius, radius, 0.0)
}

pub fn oval(pen: Pen, color: Str, x: F64, y: F64, long: F64, short: F64, angle: F64) {
  pen.begin_path()
  pen.ellipse(x, y, long, short, angle, 0, tau)
  pen.fill_style = color
  pen.fill()
}

pub fn polygon(pen: Pen, color: Str, corners: [(F64, F64)]) {
  pen.begin_path()
  for (x, y) in corners { pen.line_to(x, y) }
  pen.fill_style = color
  pen.fill()
}

pub fn line(pen: Pen, color: Str, width: F64, points: [(F64, F64)]) {
  pen.begin_path()
  for (x, y) in points { pen.line_to(x, y) }
  stroke(pen, color, width)
}

pub fn stroke(pen: Pen, color: Str, width: F64) {
  pen.stroke_style = color
  pen.line_width = width
  pen.line_cap = :round
  pen.line_join = :round
  pen.stroke()
}

// Draws something around an origin of its own.
pub fn at(pen: Pen, x: F64, y: F64, draw: fn(), angle: F64 = 0.0, scale: F64 = 1.0) {
  pen.save()
  pen.translate(x, y)
  pen.rotate(angle)
  pen.scale(scale, scale)
  draw()
  pen.restore()
}
