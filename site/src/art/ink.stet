// Small strokes that the other drawings are made of.
import browser
import math { tau }
import ../rules/vector { Vector }

pub type Pen = CanvasRenderingContext2D

pub const night = "#0b0a14"

pub fn disc(pen: Pen, center: Vector, radius: F64, color: Str) {
  oval(pen, center, radius, radius, color)
}

pub fn oval(pen: Pen, center: Vector, across: F64, down: F64, color: Str, tilt: F64 = 0.0) {
  pen.fill_style = color
  pen.begin_path()
  pen.ellipse(center.x, center.y, across, down, tilt, 0, tau)
  pen.fill()
}

pub fn ring(pen: Pen, center: Vector, radius: F64, width: F64, color: Str) {
  pen.begin_path()
  pen.arc(center.x, center.y, radius, 0, tau)
  stroke(pen, width, color)
}

pub fn slab(pen: Pen, x: F64, y: F64, width: F64, height: F64, rounding: F64, color: Str) {
  pen.fill_style = color
  pen.begin_path()
  pen.round_rect(x, y, width, height, rounding)
  pen.fill()
}

pub fn line(pen: Pen, points: [Vector], width: F64, color: Str) {
  pen.begin_path()
  for point in points { pen.line_to(point.x, point.y) }

  stroke(pen, width, color)
}

pub fn polygon(pen: Pen, points: [Vector], color: Str) {
  pen.fill_style = color
  pen.begin_path()
  for point in points { pen.line_to(point.x, point.y) }

  pen.fill()
}

// Strokes the path that the pen has traced.
pub fn stroke(pen: Pen, width: F64, color: Str) {
  pen.line_width = width
  pen.line_cap = :round
  pen.line_join = :round
  pen.stroke_style = color
  pen.stroke()
}

// A pool of light. `rgb` is three numbers, such as "255 200 90".
pub fn glow(pen: Pen, center: Vector, radius: F64, rgb: Str, strength: F64) {
  light = pen.create_radial_gradient(center.x, center.y, 0, center.x, center.y, radius)
  light.add_color_stop(0, "rgb({rgb} / {strength})")
  light.add_color_stop(0.5, "rgb({rgb} / {strength * 0.35})")
  light.add_color_stop(1, "rgb({rgb} / 0)")
  pen.fill_style = light
  pen.fill_rect(center.x - radius, center.y - radius, radius * 2.0, radius * 2.0)
}

// Runs `draw` with the origin moved, and then puts the pen back as it was.
pub fn placed(pen: Pen, origin: Vector, angle: F64, scale: F64, draw: fn()) {
  pen.save()
  pen.translate(origin.x, origin.y)
  pen.rotate(angle)
  pen.scale(scale, scale)
  draw()
  pen.restore()
}

pub fn at(x: F64, y: F64) -> Vector { Vector { x, y } }

// Rises smoothly from 0 to 1 as `time` goes from `start` to `end`.
pub fn ease(time: F64, start: F64, end: F64) -> F64 {
  part = ((time - start) / (end - start)).clamp(0.0, 1.0)
  part * part * (3.0 - 2.0 * part)
}
