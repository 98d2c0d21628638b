// What lies beyond the houses: the sky, the sun or moon, and the outline of the rest of the town.
import browser
import vectors { vec2 }
import ./camera { Camera }
import ./light { css }
import ./pen { Pen, Pixel, circle, glow, outline, scatter }

pub fn draw(pen: Pen, camera: Camera, gloom: F64) {
  Camera { size, light, .. } = camera
  horizon = camera.vanishing_point().y
  gradient = pen.create_linear_gradient(0, 0, 0, horizon)
  gradient.add_color_stop(0, css(light.zenith))
  gradient.add_color_stop(1, css(light.haze))
  pen.fill_style = gradient
  pen.fill_rect(0, 0, size.x, horizon + 1.0)

  sun = vec2(size.x * 0.2, horizon * 0.6)
  glow(pen, sun, size.y * 0.3, light.sun, 0.4 * (1.0 - gloom))
  circle(pen, sun, size.y * 0.034)
  pen.fill_style = css(light.sun, alpha: 0.9 * (1.0 - gloom).powi(2))
  pen.fill()
}

pub fn draw_skyline(pen: Pen, camera: Camera) {
  origin = camera.vanishing_point()
  unit = camera.size.y / 40.0
  count = (origin.x / unit).to_int_clamped() + 1
  foot = origin.y + 5.0 * unit
  var corners: List<Pixel> = [vec2(0.0, foot)]
  for roof in -count..count {
    left = origin.x + F64(roof) * unit
    is_spire = scatter(roof, 0) > 0.88 and roof.abs() > 3
    eaves = origin.y - unit * (scatter(roof, 1) - if is_spire { -0.8 } else { 0.5 })
    peak = eaves - unit * if is_spire { 2.2 } else { 0.45 }
    corners.extend([vec2(left, eaves), vec2(left + unit / 2.0, peak), vec2(left + unit, eaves)])
  }

  corners.push(vec2(camera.size.x, foot))
  gradient = pen.create_linear_gradient(0, origin.y - 3.0 * unit, 0, foot)
  gradient.add_color_stop(0, css(camera.light.haze.mix(camera.light.cloud, 0.4)))
  gradient.add_color_stop(1, css(camera.light.haze))
  outline(pen, corners)
  pen.fill_style = gradient
  pen.fill()
}
