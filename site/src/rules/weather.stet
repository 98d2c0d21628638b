// The rain and wind along a route. Distances are in meters from the writer's window.
import math { tau }
import random

// `reach` is the radius of the part of the sheet that this rain falls on, and `spacing` is the
// distance flown between one drop and the next.
pub table Rain | label: Str | reach: Int | spacing: F64 {
  drizzle      | "Drizzle"  | 26         | 2.0
  shower       | "Shower"   | 42         | 1.25
  downpour     | "Downpour" | 84         | 0.6
}

pub data Shower { rain: Rain, start: F64, end: F64 }

// `wind` is the most that a gust can tilt the plane.
pub data Route { length: F64, wind: F64, showers: List<Shower> }
  where 0.0 < length <= longest_route, are_in_order(showers, length)

const longest_route = 10_000.0

// Whether the showers come one after another, between the two windows.
fn are_in_order(showers: [Shower], length: F64) -> Bool {
  claim result == every i, shower in showers {
    0.0 <= shower.start <= shower.end <= length
      and every earlier in 0..i { showers[earlier].end <= shower.start }
  }

  var reached = 0.0
  for shower in showers {
    if not (reached <= shower.start <= shower.end <= length) { return false }
    reached = shower.end
  }

  true
}

// The plane flies this far before the first shower, between two showers, and after the last.
const first_dry_stretch = 30.0
const dry_stretch = 22.0
const last_dry_stretch = 35.0

// Each shower is given with its length.
pub fn route_through(showers: [(Rain, F64)], wind: F64) -> Route {
  var placed = List<Shower>(), start = first_dry_stretch
  for (rain, length) in showers {
    placed.push(Shower { rain, start, end: start + length })
    start += length + dry_stretch
  }

  Route { length: start - dry_stretch + last_dry_stretch, wind, showers: placed }
}

// A drop meets the plane at a distance along the route, this far right and down from the middle of
// the exposed part.
pub data Drop { distance: F64, right: Int, down: Int }

// The shower that's falling here, or else the next one.
pub fn Route.shower_from(self, distance: F64) -> Shower? {
  @showers.first_where(shower => distance < shower.end)
}

pub fn Route.rain_at(self, distance: F64) -> Rain? {
  shower = try @shower_from(distance)
  if distance >= shower.start { shower.rain } else { none }
}

// How far the wind rolls and pitches the plane here. The waves' lengths have nothing in common, so
// the gusts don't repeat.
pub fn Route.gust_at(self, distance: F64) -> (F64, F64) {
  roll = 0.65 * (distance / 5.3).sin() + 0.35 * (distance / 2.3).sin()
  dive = 0.4 * (distance / 7.1).sin() + 0.2 * (distance / 3.1).sin()
  (roll * @wind, dive * @wind)
}

// Whether a drop meets the plane during a shower, and within that shower's reach.
pub spec fn Route.lets_fall(self, drop: Drop) -> Bool {
  rain = @rain_at(drop.distance) else return false
  drop.right * drop.right + drop.down * drop.down <= rain.reach * rain.reach
}

pub spec fn fall_in_order(drops: [Drop]) -> Bool {
  every later in 0..drops.size {
    every earlier in 0..later { drops[earlier].distance < drops[later].distance }
  }
}

// Every drop on the route, in order.
pub fn Route.drops(self, seed: Int) -> List<Drop> {
  claim fall_in_order(result)
  claim every drop in result { @lets_fall(drop) and 0.0 < drop.distance < @length }

  var rng = random.new(seed), drops = List<Drop>()
  for number, shower in @showers {
    invariant fall_in_order(drops)
    invariant every drop in drops { @lets_fall(drop) and 0.0 < drop.distance < @length }
    invariant every drop in drops { number > 0 and drop.distance < @showers[number - 1].end }

    var distance = shower.start + shower.rain.spacing / 2.0
    while distance < shower.end {
      invariant shower.start <= distance and 0.0 < distance and fall_in_order(drops)
      invariant every drop in drops { @lets_fall(drop) and 0.0 < drop.distance < @length }
      invariant every drop in drops { drop.distance < distance and drop.distance < shower.end }

      prove @rain_at(distance) == shower.rain
      angle = rng.float() * tau
      (right, down) = scattered(shower.rain, angle, rng.float())
      drops.push(Drop { distance, right, down })
      distance += shower.rain.spacing
    }
  }

  drops
}

// How far right and down a drop is, at this angle and this share of the way to the ring's edge.
fn scattered(rain: Rain, angle: F64, share: F64) -> (Int, Int) {
  claim result.0 * result.0 + result.1 * result.1 <= rain.reach * rain.reach

  // The limits keep the drop within reach, however the sine and cosine are rounded.
  radius = share * F64(rain.reach)
  right = (radius * angle.cos()).to_int_clamped(-rain.reach, rain.reach)
  room = (rain.reach * rain.reach - right * right).isqrt()
  (right, (radius * angle.sin()).to_int_clamped(-room, room))
}
