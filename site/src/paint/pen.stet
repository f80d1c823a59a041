// Small drawing steps that the painters share.
import browser
import math { tau }
import ../rules/vector { Vector }

pub type Pen = CanvasRenderingContext2D

// A canvas that isn't on the page, to paint now and copy from later.
pub fn new_layer(width: Int, height: Int) -> Pen {
  canvas = document.create_element("canvas")
  canvas.width = width
  canvas.height = height
  canvas.get_context("2d") else panic("a new canvas has a 2D context")
}

pub fn oval(pen: Pen, x: F64, y: F64, half_width: F64, half_height: F64, color: Str) {
  pen.fill_style = color
  pen.begin_path()
  pen.ellipse(x, y, half_width, half_height, 0, 0, tau)
  pen.fill()
}

pub fn disc(pen: Pen, center: Vector, radius: F64, color: Str) {
  oval(pen, center.x, center.y, radius, radius, color)
}

pub fn ring(pen: Pen, center: Vector, radius: F64, color: Str, width: F64) {
  pen.begin_path()
  pen.arc(center.x, center.y, radius, 0, tau)
  stroke(pen, color, width)
}

pub fn stroke(pen: Pen, color: Str, width: F64) {
  pen.stroke_style = color
  pen.line_width = width
  pen.stroke()
}

pub fn fill(pen: Pen, color: Str) {
  pen.fill_style = color
  pen.fill()
}

// A pool of light that fades to nothing at `radius`. `rgb` is three numbers, such as "255 200 90".
pub fn glow(pen: Pen, center: Vector, radius: F64, rgb: Str, opacity: F64) {
  light = pen.create_radial_gradient(center.x, center.y, 0, center.x, center.y, radius)
  light.add_color_stop(0, "rgb({rgb} / {opacity})")
  light.add_color_stop(0.45, "rgb({rgb} / {opacity * 0.4})")
  light.add_color_stop(1, "rgb({rgb} / 0)")
  pen.fill_style = light
  pen.fill_rect(center.x - radius, center.y - radius, radius * 2.0, radius * 2.0)
}

// Begins a new path, which runs straight from corner to corner and back to the first.
pub fn trace_polygon(pen: Pen, corners: [Vector]) {
  pen.begin_path()
  for corner in corners { pen.line_to(corner.x, corner.y) }
  pen.close_path()
}

// Adds a smooth closed curve to the path, which bends toward each of the corners in turn.
pub fn trace_blob(pen: Pen, corners: [Vector]) {
  start = (corners[corners.size - 1] + corners[0]) / 2.0
  pen.move_to(start.x, start.y)
  for i, corner in corners {
    end = (corner + corners[(i + 1) % corners.size]) / 2.0
    pen.quadratic_curve_to(corner.x, corner.y, end.x, end.y)
  }

  pen.close_path()
}

pub fn blob(pen: Pen, corners: [Vector], color: Str) {
  pen.begin_path()
  trace_blob(pen, corners)
  fill(pen, color)
}
