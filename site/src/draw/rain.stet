// The clouds over each shower, and the rain that falls on the town.
import browser
import vectors { vec2, vec3 }
import ../rules/weather { Rain, Route }
import ./camera { Camera, flying_height }
import ./light { css }
import ./pen { Pen, glow, scatter }

// A shower's rain thins out over this many meters on either side of it.
const fringe = 7.0
const cloud_spacing = 7.0
const most_streaks = 420.0

table heaviness(rain: Rain) -> F64 {
  :drizzle  => 0.35
  :shower   => 0.62
  :downpour => 1.0
}

// How hard it seems to be raining, from 0 to 1.
pub fn gloom_at(route: Route, distance: F64) -> F64 {
  route.showers.sum(shower => {
    outside = max(shower.start - distance, distance - shower.end)
    heaviness(shower.rain) * (1.0 - outside / fringe).clamp(0.0, 1.0)
  })
}

pub fn draw_clouds(pen: Pen, camera: Camera, route: Route) {
  for shower in reverse route.showers {
    first = (shower.start / cloud_spacing).to_int_clamped()
    last = (shower.end / cloud_spacing).to_int_clamped()

    // The clouds run on past the rain, or none would be in view from under them.
    for puff in reverse first + 5..last + 10 {
      draw_cloud(pen, camera, puff, heaviness(shower.rain))
    }
  }
}

fn draw_cloud(pen: Pen, camera: Camera, puff: Int, weight: F64) {
  z = F64(puff) * cloud_spacing
  ahead = z - camera.eye.z
  if not (25.0 < ahead < 260.0) { return }
  place = vec3((scatter(puff, 0) - 0.5) * 110.0, flying_height + 20.0 + 9.0 * scatter(puff, 1), z)
  center = camera.pixel_of(place)
  alpha =
    (0.45 + 0.5 * weight) * min((260.0 - ahead) / 120.0, 1.0) * min((ahead - 25.0) / 20.0, 1.0)
  pen.save()
  pen.translate(center.x, center.y)
  pen.scale(3.4, 1)
  glow(
    pen,
    vec2(0.0, 0.0),
    12.0 * camera.scale_at(z),
    camera.light.cloud * (1.1 - 0.4 * weight),
    alpha,
  )
  pen.restore()
}

// The streaks spread out from the horizon, as they would for someone flying into them.
pub fn draw_streaks(pen: Pen, camera: Camera, gloom: F64) {
  size = camera.size
  pen.begin_path()
  for streak in 0..(most_streaks * gloom).to_int_clamped() {
    speed = 0.11 + 0.1 * scatter(streak, 0)
    fallen = (scatter(streak, 1) + camera.eye.z * speed).floor_mod(1.0)
    across = scatter(streak, 2) - 0.5
    path = vec2((across * 0.3 - 0.08) * size.x, 1.2 * size.y)
    head = vec2((across + 0.54) * size.x, 0.0) + path * fallen
    tail = head - path * (speed * (0.15 + 0.25 * gloom))
    pen.move_to(head.x, head.y)
    pen.line_to(tail.x, tail.y)
  }

  pen.line_width = 1.1
  pen.stroke_style = css(vec3(214.0, 228.0, 255.0), alpha: 0.42)
  pen.stroke()
}
