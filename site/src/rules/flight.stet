// The plane's flight. Rain falls on whichever part of the plane is dipped toward it, so tilting the
// plane moves the exposed part around the sheet, like a marble on a tray.
import ./layout
import ./letter { Letter, Word, splash }
import ./sag { sag_for }
import ./sheet { Spot, middle }
import ./weather { Drop, Rain, Route, fall_in_order }

// In meters a second, when the plane is level. A full dive adds a share of that.
pub const cruising_speed = 10.0
const dive_boost = 0.3

// A level plane is exposed at this height on the sheet, and a tilt of 1 moves that by `travel`.
const level_y = 420.0
const travel = 340.0

// The stick goes past a tilt of 1, so that it can lift a heavy wing.
pub const stick_limit = 1.25

// The plane follows the stick like a weight on a spring.
const stiffness = 40.0
const damping = 9.5

const steps_a_second = 120.0

// A positive roll dips the right wing, and a positive dive dips the nose.
pub data Tilt { roll: F64 = 0.0, dive: F64 = 0.0 }
pub Tilt is vector

pub fn Tilt.limited(self) -> Tilt {
  Tilt {
    roll: @roll.clamp(-stick_limit, stick_limit),
    dive: @dive.clamp(-stick_limit, stick_limit),
  }
}

// The tilt that exposes this place on the sheet.
pub fn Tilt.exposing(x: F64, y: F64) -> Tilt {
  Tilt { roll: (x - F64(middle)) / travel, dive: (level_y - y) / travel }
}

pub fn Tilt.exposed_spot(self) -> Spot {
  Spot {
    x: (F64(middle) + @roll * travel).round().to_int_clamped(),
    y: (level_y - @dive * travel).round().to_int_clamped(),
  }
}

// The part of the sheet that the rain can reach.
pub data Exposure { center: Spot, reach: Int }

pub fn Exposure.covers(self, word: Word) -> Bool { word.area.is_within(@reach + splash, @center) }

pub type Flight {
  pub readonly letter: Letter,
  pub readonly route: Route,
  pub readonly drops: List<Drop>,
  // Where each drop that has fallen came down, whether or not there was paper there.
  pub readonly landings: List<Spot> = [],
  pub readonly distance: F64 = 0.0,
  pub readonly tilt: Tilt = Tilt {},
  spin: Tilt = Tilt {},
}
  // Each drop that hits the plane leaves one mark where it hit, and nothing else leaves any.
  claim @letter.marks == @landings.filter(spot => spot.faces_the_sky())
  // Each drop that the plane has passed has one landing, and those ahead of it have none.
  claim @landings.size <= @drops.size
  claim every number, drop in @drops { (number < @landings.size) == (drop.distance <= @distance) }
  // The drops are those of the route's showers, so they've all landed by the far window.
  claim fall_in_order(@drops)
  claim every drop in @drops { @route.lets_fall(drop) and drop.distance < @route.length }
  claim 0.0 <= @distance <= @route.length

pub fn Flight.new(take letter: Letter, take route: Route, seed: Int) -> Flight {
  require letter.marks.is_empty()
  claim result.letter == letter and result.distance == 0.0 and result.landings.is_empty()

  Flight { letter, drops: route.drops(seed), route }
}

pub fn Flight.has_arrived(self) -> Bool { @distance >= @route.length }

pub fn Flight.rain(self) -> Rain? { @route.rain_at(@distance) }

// Whatever the steering, no drop is left in the air at the far window.
pub proof fn every_drop_lands(flight: Flight) {
  claim if flight.has_arrived() { flight.landings.size == flight.drops.size }
}

// Between showers, this is where the next one would fall. It's none after the last.
pub fn Flight.exposure(self) -> Exposure? {
  shower = try @route.shower_from(@distance)
  Exposure { center: @tilt.exposed_spot(), reach: shower.rain.reach }
}

// The words that the rain can reach, apart from those that it has already washed out.
pub fn Flight.exposed_words(self) -> List<Word> {
  exposure = @exposure() else return []
  @letter.words.filter(word => word.is_legible() and exposure.covers(word))
}

// Where a drop lands, if the plane stays as it is.
pub fn Flight.landing_of(self, drop: Drop) -> Spot {
  center = @tilt.exposed_spot()
  Spot { x: center.x + drop.right, y: center.y + drop.down }
}

// The roll that the water adds.
pub fn Flight.sag(self) -> F64 {
  spec left = @letter.marks.count(mark => mark.x < middle)
  spec right = @letter.marks.count(mark => mark.x > middle)
  claim result == sag_for(right - left)

  sag_for(@letter.water_on(:right) - @letter.water_on(:left))
}

// The tilt that the plane is drawn toward, in still air, while the stick is held here.
fn Flight.resting_tilt(self, stick: Tilt) -> Tilt {
  spec left = @letter.marks.count(mark => mark.x < middle)
  spec right = @letter.marks.count(mark => mark.x > middle)

  // The wing that has caught more drops rides lower than it would dry, wherever the stick is.
  claim if stick.roll.abs() <= stick_limit {
    (result.roll > stick.roll) == (right > left) and (result.roll < stick.roll) == (left > right)
  }

  stick.limited() + Tilt { roll: @sag() }
}

// Whether this is the same flight, no further back, with every landing still where it was.
pub spec fn Flight.goes_on_from(self, earlier: Flight) -> Bool {
  @letter.original == earlier.letter.original
    and identical(@route, earlier.route)
    and identical(@drops, earlier.drops)
    and @distance >= earlier.distance
    and @landings.size >= earlier.landings.size
    and every number, spot in earlier.landings { @landings[number] == spot }
}

// Flies on in small steps, so that a slow screen doesn't change how the plane handles.
pub fn Flight.advance(edit self, seconds: F64, stick: Tilt) {
  claim @goes_on_from(old self)

  // Every step pulls toward the tilt that allows for the water.
  claim before Flight.glide(_, _, toward) { identical(toward, (old self).resting_tilt(stick)) }

  steps = (seconds * steps_a_second).ceil().to_int_clamped()
  wanted = @resting_tilt(stick)
  for _ in 0..steps { @glide(seconds / F64(steps), wanted) }
}

fn Flight.glide(edit self, seconds: F64, wanted: Tilt) {
  claim @goes_on_from(old self)

  (roll, dive) = @route.gust_at(@distance)
  pull = wanted + Tilt { roll, dive } - @tilt
  @spin += (pull * stiffness - @spin * damping) * seconds
  @tilt += @spin * seconds
  speed = cruising_speed * (1.0 + dive_boost * @tilt.dive)
  @fly_to(min(@distance + speed * seconds, @route.length))
}

fn Flight.fly_to(edit self, goal: F64) {
  require @distance <= goal <= @route.length
  claim @distance == goal and @goes_on_from(old self)

  while @drops.get(@landings.size) is some(drop) and drop.distance <= goal { @meet_next_drop() }
  @distance = goal
}

// The plane moves up to the drop, so that the ring is still its shower's when it lands.
fn Flight.meet_next_drop(edit self) {
  proved require @landings.size < @drops.size
  claim @landings.size == old @landings.size + 1 and @goes_on_from(old self)
  claim @distance == @drops[old @landings.size].distance

  // It lands in the ring, while the ring shows that it's raining.
  claim @rain() is not none
  claim @exposure() is some(ring) and @landings[old @landings.size].is_near(ring.center, ring.reach)

  // It only wets a word that the ring covers.
  claim every i, word in old @letter.words {
    @letter.words[i] == word or (@exposure() is some(ring) and ring.covers(word))
  }

  drop = @drops[@landings.size]
  spot = @landing_of(drop)
  @distance = drop.distance
  @letter.catch_drop(spot)
  @landings.push(spot)
  proof {
    if spot.faces_the_sky() and @exposure() is some(ring) {
      prove every word in @letter.words {
        not word.is_splashed_from(spot) or ring.covers(word)
      } by {
        the_ring_covers_its_splashes(ring, word, spot)
      }
    }
  }
}

proof fn the_ring_covers_its_splashes(ring: Exposure, word: Word, spot: Spot) {
  require 0 <= ring.reach <= 1000 and spot.is_near(ring.center, ring.reach)
  require spot.faces_the_sky() and layout.is_on_top(word.area)
  claim word.is_splashed_from(spot) returns _ and ring.covers(word) returns _
  claim not word.is_splashed_from(spot) or ring.covers(word)

  prove 0 <= spot.x <= 760 and 0 <= spot.y <= 700
  prove -1000 <= ring.center.x <= 2000 and -1000 <= ring.center.y <= 2000

  sheet.reaches_add_up(word.area, spot, ring.center, splash, ring.reach)
}
