// The ring around the exposed part, and the splashes in it. These are drawn on the paper, so they
// show in the same place on the flat copy and on the plane.
import browser
import ../rules/flight { Flight }
import ./paper { at }
import ./pen { Pen, circle }

// A splash lasts for this many meters of flight.
const splash_length = 3.5

// Draws them over a copy of the painted letter.
pub fn draw(pen: Pen, ink: Pen, flight: Flight) {
  paper.begin(pen)
  paper.lay(pen, ink)
  draw_ring(pen, flight)
  for number, spot in reverse flight.landings {
    age = (flight.distance - flight.drops[number].distance) / splash_length
    if age > 1.0 { break }
    if not spot.faces_the_sky() { continue }
    circle(pen, at(spot), 5.0 + 20.0 * age.sqrt())
    pen.line_width = 3.0 - 2.0 * age
    pen.stroke_style = "rgb(70 150 225 / {1.0 - age})"
    pen.stroke()
  }
}

// The ring is dashed until the rain starts.
pub fn draw_ring(pen: Pen, flight: Flight) {
  exposure = flight.exposure() else return
  is_raining = flight.rain() is not none
  circle(pen, at(exposure.center), F64(exposure.reach))
  pen.fill_style = if is_raining { "rgb(60 150 235 / 0.2)" } else { "rgb(60 150 235 / 0.07)" }
  pen.fill()
  pen.line_width = 3.5
  pen.stroke_style = "rgb(24 112 204)"
  if not is_raining { pen.set_line_dash([8.0, 8.0]) }
  pen.stroke()
  pen.set_line_dash(List<F64>())
}
