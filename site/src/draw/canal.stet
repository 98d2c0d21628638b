// The ground, and the canal with its bridges and lamps.
import browser
import vectors { vec2, vec3 }
import ./camera { Camera, nearest, visibility }
import ./houses { lamplight }
import ./light { css, rgb }
import ./pen { Pen, glow, line, scatter }

const half_width = 7.0
const lamp_spacing = 14.0
const lamps_to_a_bridge = 5

// The canal stops at a quay, a little short of `end`.
pub fn draw_water(pen: Pen, camera: Camera, end: F64) {
  top = camera.vanishing_point().y
  pen.fill_style = fading(pen, camera, camera.shade(rgb(0x55505e), camera.eye.z))
  pen.fill_rect(0, top, camera.size.x, camera.size.y - top)

  (near, far) = (camera.eye.z + nearest, min(camera.eye.z + visibility, end - 4.0))
  pen.begin_path()
  for (x, z) in [(-half_width, near), (-half_width, far), (half_width, far), (half_width, near)] {
    corner = camera.pixel_of(vec3(x, 0.0, z))
    pen.line_to(corner.x, corner.y)
  }

  pen.fill_style = fading(pen, camera, css(camera.light.zenith * 0.8))
  pen.fill()
  draw_ripples(pen, camera, far)
}

// A color for the ground that fades into the haze toward the horizon.
fn fading(pen: Pen, camera: Camera, color: Str) -> CanvasGradient {
  far = camera.pixel_of(vec3(0.0, 0.0, camera.eye.z + visibility))
  gradient = pen.create_linear_gradient(0, far.y, 0, camera.size.y * 0.8)
  gradient.add_color_stop(0, css(camera.light.haze))
  gradient.add_color_stop(1, color)
  gradient
}

fn draw_ripples(pen: Pen, camera: Camera, far: F64) {
  first = camera.eye.z.to_int_clamped() + 20
  pen.stroke_style = css(camera.light.haze, alpha: 0.35)
  for meter in first..min(first + 90, far.to_int_clamped()) {
    (x, z) = ((scatter(meter, 0) - 0.55) * 1.7 * half_width, F64(meter))
    pen.line_width = 0.09 * camera.scale_at(z)
    line(pen, camera.pixel_of(vec3(x, 0.0, z)), camera.pixel_of(vec3(x + 1.4, 0.0, z)))
  }
}

// Draws what stands along the canal, as far as `end`.
pub fn draw_banks(pen: Pen, camera: Camera, end: F64) {
  first = (camera.eye.z / lamp_spacing).to_int_clamped() + 1
  last = (min(camera.eye.z + visibility, end) / lamp_spacing).to_int_clamped()
  for post in reverse first..last {
    z = F64(post) * lamp_spacing
    if post % lamps_to_a_bridge == 0 { draw_bridge(pen, camera, z + 4.0) }
    for side in [-1.0, 1.0] { draw_lamp(pen, camera, side * (half_width + 0.6), z) }
  }
}

fn draw_bridge(pen: Pen, camera: Camera, near: F64) {
  for (z, paint) in [
    (near + 3.5, 0x8a7a74),
    (near + 2.4, 0xc4b4a4),
    (near + 1.2, 0xc4b4a4),
    (near, 0x8a7a74),
  ] {
    (left, right) = (camera.pixel_of(vec3(-8.0, 0.0, z)), camera.pixel_of(vec3(8.0, 0.0, z)))
    crown = camera.pixel_of(vec3(0.0, 5.0, z))
    pen.begin_path()
    pen.move_to(left.x, left.y)
    pen.quadratic_curve_to(crown.x, crown.y, right.x, right.y)
    pen.line_width = 0.9 * camera.scale_at(z)
    pen.stroke_style = camera.shade(rgb(paint), z)
    pen.stroke()
  }
}

fn draw_lamp(pen: Pen, camera: Camera, x: F64, z: F64) {
  (foot, lantern) = (camera.pixel_of(vec3(x, 0.0, z)), camera.pixel_of(vec3(x, 4.2, z)))
  pen.line_width = 0.16 * camera.scale_at(z)
  pen.stroke_style = camera.shade(rgb(0x20222e), z)
  line(pen, foot, lantern)
  strength = (1.0 - camera.haze_at(z)) * min(camera.light.lit_share * 2.0, 1.0)
  glow(pen, lantern, 1.9 * camera.scale_at(z), lamplight, strength * 0.7)
  glow(pen, lantern, 0.5 * camera.scale_at(z), rgb(0xfff6dc), strength)
}
