// Looks along the canal from just behind the plane. In the town, x is to the right of the canal's
// middle, y is above the water and z is along the route, all in meters.
import browser
import vectors { Vec3, vec2 }
import ./light { Color, Light, css }
import ./pen { Pen, Pixel, polygon }
import ./pose { horizon }

pub type Place = Vec3<F64>

pub const flying_height = 21.0

// The haze hides everything that's further off than this.
pub const visibility = 175.0

// Anything nearer than this is off the edge of the picture.
pub const nearest = 3.0

pub data Camera { size: Pixel, eye: Place, light: Light }

pub fn Camera.vanishing_point(self) -> Pixel { vec2(@size.x / 2.0, @size.y * horizon) }

// How many pixels a meter takes up, at this point of the route.
pub fn Camera.scale_at(self, z: F64) -> F64 { 0.85 * @size.y / max(z - @eye.z, nearest) }

pub fn Camera.pixel_of(self, place: Place) -> Pixel {
  @vanishing_point() + vec2(place.x - @eye.x, @eye.y - place.y) * @scale_at(place.z)
}

pub fn Camera.haze_at(self, z: F64) -> F64 { ((z - @eye.z) / visibility).clamp(0.0, 1.0).pow(1.35) }

// How a paint looks in this light, from this far away.
pub fn Camera.shade(self, paint: Color, z: F64) -> Text {
  css((paint.times(@light.daylight) / 255.0).mix(@light.haze, @haze_at(z)))
}

pub fn Camera.fill(self, pen: Pen, corners: [Place], color: Str) {
  polygon(pen, corners.map(corner => @pixel_of(corner)), color)
}

// Adds an upright rectangle to the pen's path, given two opposite corners.
pub fn Camera.trace_upright(self, pen: Pen, low: Place, high: Place) {
  start = @pixel_of(low)
  pen.move_to(start.x, start.y)
  for corner in [Place { ..low, y: high.y }, high, Place { ..high, y: low.y }] {
    pixel = @pixel_of(corner)
    pen.line_to(pixel.x, pixel.y)
  }

  pen.close_path()
}
