// The tall house at the end of the canal, and the recipient who waits at its top window.
import browser
import math { pi }
import vectors { vec2, vec3 }
import ../rules/mood { Mood }
import ./camera { Camera, flying_height }
import ./houses { lamplight }
import ./light { css, rgb }
import ./pen { Pen, circle, glow, polygon }

// The house is this far past the end of the route, so that all of its window is in view from there.
pub const setback = 13.0

pub fn draw(pen: Pen, camera: Camera, z: F64, mood: Mood?) {
  center = camera.pixel_of(vec3(0.0, flying_height, z))
  scale = camera.scale_at(z)

  // From here on the pen draws in meters, from the middle of the window.
  pen.save()
  pen.translate(center.x, center.y)
  pen.scale(scale, scale)
  pen.global_alpha = min((1.0 - camera.haze_at(z)) * 4.0, 1.0)
  draw_house(pen, camera, z)
  draw_window(pen, camera, z, is_shut: mood == :furious)
  draw_hearts(pen, mood?.hearts else 0)
  pen.restore()

  // Its light shows through the haze from the very start.
  glow(pen, center, max(6.0 * scale, 26.0), lamplight, 0.25 + 0.6 * camera.haze_at(z))
  glow(pen, center, 7.0, rgb(0xfffbe8), camera.haze_at(z))
}

fn draw_house(pen: Pen, camera: Camera, z: F64) {
  gable = [vec2(-6.5, 1.5), vec2(0.0, -6.5), vec2(6.5, 1.5)]
  wall = gable[..] + [vec2(6.5, flying_height), vec2(-6.5, flying_height)]
  polygon(pen, wall, camera.shade(rgb(0x9c5444), z))

  pen.fill_style = camera.shade(rgb(0x86453a), z)
  for course in -4..18 {
    for brick in -3..3 {
      (x, y) = (F64(brick) * 2.0 + F64(course.floor_mod(3)) * 0.5, F64(course) * 0.6)
      if (x + 0.4).abs() < y * 0.8 + 4.2 { pen.fill_rect(x, y, 0.8, 0.22) }
    }
  }

  pen.fill_style = camera.shade(rgb(0x30344e), z)
  for floor in 1..5 {
    for x in [-4.6, -0.9, 2.8] { pen.fill_rect(x, F64(floor) * 4.2 + 0.4, 1.8, 2.4) }
  }

  pen.begin_path()
  for corner in gable { pen.line_to(corner.x * 1.07, corner.y * 1.07) }
  pen.line_width = 0.7
  pen.stroke_style = camera.shade(rgb(0xe8dcc4), z)
  pen.stroke()
}

fn draw_window(pen: Pen, camera: Camera, z: F64, is_shut: Bool = false) {
  trim = camera.shade(rgb(0xf4ead4), z)
  pen.begin_path()
  pen.arc(0, -0.6, 1.7, pi, 0)
  pen.line_to(1.7, 1.8)
  pen.line_to(-1.7, 1.8)
  pen.close_path()
  pen.fill_style = css(lamplight)
  pen.fill()
  pen.line_width = 0.28
  pen.stroke_style = trim
  pen.stroke()

  draw_recipient(pen)
  pen.fill_style = trim
  pen.fill_rect(-2.2, 1.75, 4.4, 0.3)
  for side in [-1.0, 1.0] {
    (hinge, width) = (side * 1.8, side * if is_shut { -1.76 } else { 1.3 })
    pen.fill_style = camera.shade(rgb(0x3f7a72), z)
    pen.fill_rect(hinge, -1.1, width, 2.85)
    pen.fill_style = camera.shade(rgb(0x2c5a56), z)
    for slat in 0..8 {
      pen.fill_rect(hinge + width * 0.12, F64(slat) * 0.32 - 0.85, width * 0.76, 0.1)
    }
  }
}

fn draw_recipient(pen: Pen) {
  pen.fill_style = "#46293a"
  circle(pen, vec2(0.0, -0.1), 0.56)
  pen.fill()
  pen.fill(Path2D("M-.2 .3V.6C-.9 .7 -1.1 .9 -1.15 1.8H1.15C1.1 .9 .9 .7 .2 .6V.3Z"))
}

fn draw_hearts(pen: Pen, count: Int) {
  heart = Path2D("M0 .4C-.9 -.2 -.3 -.7 0 -.25C.3 -.7 .9 -.2 0 .4Z")
  pen.fill_style = "#e0384c"
  for (x, y) in [(0.0, -1.4), (-1.0, -0.9), (1.0, -0.9)][..count] {
    pen.save()
    pen.translate(x, y)
    pen.rotate(x * 0.35)
    pen.fill(heart)
    pen.restore()
  }
}
