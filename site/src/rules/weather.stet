// The rain and wind along a route. Distances are in meters from the writer's window.
import math { tau }
import random

// `reach` is the radius of the part of the sheet that this rain falls on, and `spacing` is the
// distance flown between one drop and the next.
pub table Rain | label: Str | reach: Int | spacing: F64 {
  drizzle      | "Drizzle"  | 26         | 2.0
  shower       | "Shower"   | 42         | 1.25
  downpour     | "Downpour" | 84         | 0.6
}

pub data Shower { rain: Rain, start: F64, end: F64 }

// `wind` is the most that a gust can tilt the plane. The showers are in order.
pub data Route { length: F64, wind: F64, showers: List<Shower> }

// A drop meets the plane at a distance along the route, this far right and down from the middle of
// the exposed part.
pub data Drop { distance: F64, right: Int, down: Int }

// The shower that's falling here, or else the next one.
pub fn Route.shower_from(self, distance: F64) -> Shower? {
  @showers.first_where(shower => distance < shower.end)
}

pub fn Route.rain_at(self, distance: F64) -> Rain? {
  shower = try @shower_from(distance)
  if distance >= shower.start { shower.rain } else { none }
}

// How far the wind rolls and pitches the plane here. The waves' lengths have nothing in common, so
// the gusts don't repeat.
pub fn Route.gust_at(self, distance: F64) -> (F64, F64) {
  roll = 0.65 * (distance / 5.3).sin() + 0.35 * (distance / 2.3).sin()
  dive = 0.4 * (distance / 7.1).sin() + 0.2 * (distance / 3.1).sin()
  (roll * @wind, dive * @wind)
}

// Every drop on the route, in order.
pub fn Route.drops(self, seed: Int) -> List<Drop> {
  var rng = random.new(seed), drops = List<Drop>()
  for shower in @showers {
    var distance = shower.start + shower.rain.spacing / 2.0
    while distance < shower.end {
      angle = rng.float() * tau
      radius = rng.float() * F64(shower.rain.reach)

      // Rounding toward zero keeps the drop within reach.
      right = (radius * angle.cos()).trunc().to_int_clamped()
      down = (radius * angle.sin()).trunc().to_int_clamped()
      drops.push(Drop { distance, right, down })
      distance += shower.rain.spacing
    }
  }

  drops
}
