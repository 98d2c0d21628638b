// The view from behind the plane.
import browser
import vectors { vec3 }
import ../rules/flight { Flight }
import ../rules/mood { Mood }
import ../rules/note { Hour }
import ./camera { Camera, flying_height }
import ./canal
import ./far_window
import ./houses
import ./light { Light }
import ./pen { Pen, fit }
import ./plane
import ./pose { Pose }
import ./rain
import ./sky

// `mood` is the recipient's, once they've read the letter.
pub fn draw(pen: Pen, surface: Pen, flight: Flight, hour: Hour, mood: Mood?) {
  size = fit(pen, :round) else return
  pose = Pose.of(flight, size)
  eye = vec3(2.5 * pose.tilt.roll, flying_height - 1.5 * pose.tilt.dive, flight.distance)
  gloom = rain.gloom_at(flight.route, flight.distance)
  camera = Camera { size, eye, light: Light.at(hour).dimmed(gloom) }
  end = flight.route.length + far_window.setback

  sky.draw(pen, camera, gloom)
  rain.draw_clouds(pen, camera, flight.route)
  canal.draw_water(pen, camera, end)
  sky.draw_skyline(pen, camera)
  houses.draw(pen, camera)
  far_window.draw(pen, camera, end, mood)
  canal.draw_banks(pen, camera, end)
  rain.draw_streaks(pen, camera, gloom)
  if not flight.has_arrived() { plane.draw(pen, surface, flight, pose) }
}
