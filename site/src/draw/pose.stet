// Where the plane is on the screen. It's seen from above and behind.
import vectors { Vec3, vec2, vec3 }
import ../rules/flight { Flight, Tilt }
import ../rules/fold { Panel, fineness, fold }
import ../rules/sheet { Area, Spot, middle }
import ./pen { Pixel }

// `scale` is the pixels to each of the sheet's units.
pub data Pose { center: Pixel, scale: F64, tilt: Tilt }

// The horizon is this share of the way down the picture.
pub const horizon = 0.33

// The point that the plane turns about, and how far we are from it, in the sheet's units.
const pivot: Vec3<F64> = vec3(0.0, 70.0, 460.0)
const viewing_distance = 2000.0

// The plane is drawn a little longer than it is, since we see it so foreshortened.
const proportions: Vec3<F64> = vec3(1.0, 1.0, 1.25)

// Over this many meters the plane pulls away from us, and in at the window.
const approach = 24.0

pub fn Pose.of(flight: Flight, size: Pixel) -> Pose {
  gone = (1.0 - (flight.route.length - flight.distance) / approach).clamp(0.0, 1.0)
  near = 1.0 - gone * gone * (3.0 - 2.0 * gone)
  tilt = flight.tilt * near

  // The plane rides higher as it banks, so that its low wing stays in the picture.
  lift = 0.17 * (tilt.roll.hypot(0.2) - 0.2)
  flying = vec2(size.x * (0.5 + 0.04 * tilt.roll), size.y * (0.68 + 0.03 * tilt.dive - lift))
  window = vec2(size.x / 2.0, size.y * horizon)
  Pose {
    center: window.mix(flying, near),
    scale: min(size.x / 1000.0, size.y / 1100.0) * near,
    tilt,
  }
}

// Turns a direction on the plane into one that's right, down and toward the viewer.
pub fn Pose.turn(self, direction: Vec3<F64>) -> Vec3<F64> {
  (right, up) = rotated(direction.x, direction.y, -0.45 * @tilt.roll)
  (across, back) = rotated(right, direction.z, 0.16 * @tilt.roll)
  (down, toward) = rotated(back, up, 0.74 + 0.2 * @tilt.dive)
  vec3(across, down, toward)
}

fn rotated(x: F64, y: F64, angle: F64) -> (F64, F64) {
  (x * angle.cos() - y * angle.sin(), x * angle.sin() + y * angle.cos())
}

// Where a spot on the sheet is, from the point that the plane turns about.
pub fn Pose.place(self, spot: Spot) -> Vec3<F64> {
  point = fold(spot)
  on_plane = vec3(F64(point.right), F64(point.up), F64(point.back)) / F64(fineness)
  @turn((on_plane - pivot).times(proportions))
}

// The tail is nearer than the nose, and so looks larger. Only a spot's row counts toward that, so
// each row of a panel is still a straight and even stretch of the paper.
pub fn Pose.pixel_of(self, spot: Spot) -> Pixel {
  nearness = viewing_distance / (viewing_distance + pivot.z - F64(spot.y))
  @center + @place(spot).xy() * (@scale * nearness)
}

// How a strip of a panel lies on the screen: the sheet's (x, y) is at
// `origin + across * x + along * y`. That's exact along the strip's middle row.
pub data Stretch { origin: Pixel, across: Pixel, along: Pixel }

pub fn Pose.stretch_of(self, strip: Area) -> Stretch {
  Spot { x, y } = strip.center()
  left = @pixel_of(Spot { x: strip.left, y })
  across = (@pixel_of(Spot { x: strip.right, y }) - left) / F64(strip.right - strip.left)
  along = (@pixel_of(Spot { x, y: strip.bottom }) - @pixel_of(Spot { x, y: strip.top }))
    / F64(strip.bottom - strip.top)
  Stretch { origin: left - across * F64(strip.left) - along * F64(y), across, along }
}

// If the strip is mirrored on the screen, we're looking at the back of the paper.
pub fn Stretch.shows_the_ink(self) -> Bool { @across.cross(@along) > 0.0 }

// Cuts a panel on one side of the plane into strips. A wide panel needs thin ones to hide the
// joins.
pub fn strips_of(panel: Panel, side: Int) -> List<Area> {
  (inner, outer) = (middle + side * panel.start, middle + side * panel.end)
  depth = if panel == :wing { 7 } else { 20 }
  List.filled_by(sheet.height / depth, row => Area {
    left: min(inner, outer),
    top: row * depth,
    right: max(inner, outer),
    bottom: (row + 1) * depth,
  })
}
