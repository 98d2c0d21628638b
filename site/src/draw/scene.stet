// The view from behind the plane.
import browser
import ../rules/flight { Flight }
import ./pen { Pen, fit }
import ./plane
import ./pose { Pose }

pub fn draw(pen: Pen, surface: Pen, flight: Flight) {
  size = fit(pen) else return
  pen.fill_style = "#39456b"
  pen.fill_rect(0, 0, size.x, size.y)
  plane.draw(pen, surface, flight, Pose.of(flight, size))
}
