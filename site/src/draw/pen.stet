// Small helpers for drawing on a canvas.
import browser
import math { tau }
import vectors { Vec2 }
import ./light { Color, css }

pub type Pen = CanvasRenderingContext2D
pub type Pixel = Vec2<F64>

// The shape of a line's ends and corners.
pub type Nib = round | square

// Every picture begins with this, so none relies on what its pen was told for an earlier one.
pub fn set_up(pen: Pen, scale: F64, nib: Nib) {
  pen.set_transform(scale, 0, 0, scale, 0, 0)
  pen.line_cap = if nib == :round { :round } else { :butt }
  pen.line_join = if nib == :round { :round } else { :miter }
}

// A canvas needs no more than this many pixels to each of the page's to look sharp.
const greatest_density = 2.0

// Matches a canvas's pixels to its size on the page, and sets the pen up to draw in the page's.
// Returns that size, or none while the canvas has no room.
pub fn fit(pen: Pen, nib: Nib) -> Pixel? {
  canvas = pen.canvas
  size = Pixel { x: F64(canvas.client_width), y: F64(canvas.client_height) }
  if size.x == 0.0 or size.y == 0.0 { return none }
  density = min(window.device_pixel_ratio, greatest_density)
  width = (size.x * density).round().to_int_clamped()
  height = (size.y * density).round().to_int_clamped()
  if canvas.width != width or canvas.height != height {
    canvas.width = width
    canvas.height = height
  }

  set_up(pen, density, nib)
  size
}

pub fn outline(pen: Pen, corners: [Pixel]) {
  pen.begin_path()
  for corner in corners { pen.line_to(corner.x, corner.y) }
  pen.close_path()
}

pub fn polygon(pen: Pen, corners: [Pixel], color: Str) {
  outline(pen, corners)
  pen.fill_style = color
  pen.fill()
}

pub fn circle(pen: Pen, center: Pixel, radius: F64) {
  pen.begin_path()
  pen.arc(center.x, center.y, radius, 0, tau)
}

// A round patch of color that fades away to its edge.
pub fn glow(pen: Pen, center: Pixel, radius: F64, color: Color, alpha: F64) {
  gradient = pen.create_radial_gradient(center.x, center.y, 0, center.x, center.y, radius)
  gradient.add_color_stop(0, css(color, alpha: alpha))
  gradient.add_color_stop(0.4, css(color, alpha: alpha * 0.45))
  gradient.add_color_stop(1, css(color, alpha: 0.0))
  pen.fill_style = gradient
  circle(pen, center, radius)
  pen.fill()
}

pub fn line(pen: Pen, from: Pixel, to: Pixel) {
  pen.begin_path()
  pen.move_to(from.x, from.y)
  pen.line_to(to.x, to.y)
  pen.stroke()
}

// A number from 0 to 1 that looks random, but is always the same for the same arguments. It lets a
// picture be varied without having to be remembered.
pub fn scatter(item: Int, aspect: Int) -> F64 {
  ((F64(item) * 12.9898 + F64(aspect) * 78.233).sin() * 43758.5453).floor_mod(1.0)
}
