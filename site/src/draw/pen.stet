// Strokes that all the pictures share.
import browser
import math { tau }
import ./point { Point }

pub type Pen = CanvasRenderingContext2D

pub const serif = "'Iowan Old Style', 'Palatino Linotype', Palatino, Georgia, serif"

pub fn trace_line(pen: Pen, points: [Point]) {
  pen.begin_path()
  for point in points { pen.line_to(point.x, point.y) }
}

pub fn line(pen: Pen, points: [Point], color: Str, width: F64) {
  trace_line(pen, points)
  pen.stroke_style = color
  pen.line_width = width
  pen.stroke()
}

pub fn polygon(pen: Pen, points: [Point], color: Str) {
  trace_line(pen, points)
  pen.fill_style = color
  pen.fill()
}

pub fn disc(pen: Pen, center: Point, radius: F64, color: Str) {
  pen.begin_path()
  pen.arc(center.x, center.y, radius, 0, tau)
  pen.fill_style = color
  pen.fill()
}

// `rgb` is three numbers, as in "255 200 120".
pub fn glow(pen: Pen, center: Point, radius: F64, rgb: Str, strength: F64) {
  light = pen.create_radial_gradient(center.x, center.y, 0, center.x, center.y, radius)
  light.add_color_stop(0, "rgb({rgb} / {strength})")
  light.add_color_stop(1, "rgb({rgb} / 0)")
  pen.fill_style = light
  pen.fill_rect(center.x - radius, center.y - radius, 2.0 * radius, 2.0 * radius)
}

pub fn cross(pen: Pen, center: Point, size: F64, color: Str, width: F64) {
  line(pen, [center.shifted(-size, -size), center.shifted(size, size)], color, width)
  line(pen, [center.shifted(-size, size), center.shifted(size, -size)], color, width)
}

// Centered text with a dark rim, so that it can be read over ice or water.
pub fn label(pen: Pen, text: Str, center: Point, font: Str, color: Str) {
  pen.font = "{font} {serif}"
  pen.text_align = :center
  pen.text_baseline = :middle
  pen.stroke_style = "rgb(9 22 36 / 0.85)"
  pen.line_width = 4
  pen.stroke_text(text, center.x, center.y)
  pen.fill_style = color
  pen.fill_text(text, center.x, center.y)
}
