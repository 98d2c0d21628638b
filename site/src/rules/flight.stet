// The plane's flight. Rain falls on whichever part of the plane is dipped toward it, so tilting the
// plane moves the exposed part around the sheet, like a marble on a tray.
import ./letter { Letter, Word, splash }
import ./sheet { Spot, middle }
import ./weather { Drop, Rain, Route }

// In meters a second, when the plane is level. A full dive adds a share of that.
pub const cruising_speed = 10.0
const dive_boost = 0.3

// A level plane is exposed at this height on the sheet, and a tilt of 1 moves that by `travel`.
const level_y = 420.0
const travel = 340.0

// The stick goes past a tilt of 1, so that it can lift a heavy wing.
pub const stick_limit = 1.25

// The plane follows the stick like a weight on a spring.
const stiffness = 40.0
const damping = 9.5

// A wet wing sags by this much for each drop more than the other has, up to a limit.
const sag_per_drop = 0.007
const greatest_sag = 0.28

const steps_a_second = 120.0

// A positive roll dips the right wing, and a positive dive dips the nose.
pub data Tilt { roll: F64 = 0.0, dive: F64 = 0.0 }
pub Tilt is vector

pub fn Tilt.limited(self) -> Tilt {
  Tilt {
    roll: @roll.clamp(-stick_limit, stick_limit),
    dive: @dive.clamp(-stick_limit, stick_limit),
  }
}

// The tilt that exposes this place on the sheet.
pub fn Tilt.exposing(x: F64, y: F64) -> Tilt {
  Tilt { roll: (x - F64(middle)) / travel, dive: (level_y - y) / travel }
}

pub fn Tilt.exposed_spot(self) -> Spot {
  Spot {
    x: (F64(middle) + @roll * travel).round().to_int_clamped(),
    y: (level_y - @dive * travel).round().to_int_clamped(),
  }
}

// The part of the sheet that the rain can reach.
pub data Exposure { center: Spot, reach: Int }

pub fn Exposure.covers(self, word: Word) -> Bool { word.area.is_within(@reach + splash, @center) }

pub type Flight {
  pub readonly letter: Letter,
  pub readonly route: Route,
  pub readonly drops: List<Drop>,
  // Where each drop that has fallen came down, whether or not there was paper there.
  pub readonly landings: List<Spot> = [],
  pub readonly distance: F64 = 0.0,
  pub readonly tilt: Tilt = Tilt {},
  spin: Tilt = Tilt {},
}
  // Each drop that hits the plane leaves one mark where it hit, and nothing else leaves any.
  claim @letter.marks == @landings.filter(spot => spot.faces_the_sky())

pub fn Flight.new(take letter: Letter, take route: Route, seed: Int) -> Flight {
  require letter.marks.is_empty()

  Flight { letter, drops: route.drops(seed), route }
}

pub fn Flight.has_arrived(self) -> Bool { @distance >= @route.length }

pub fn Flight.rain(self) -> Rain? { @route.rain_at(@distance) }

// Between showers, this is where the next one would fall. It's none after the last.
pub fn Flight.exposure(self) -> Exposure? {
  shower = try @route.shower_from(@distance)
  Exposure { center: @tilt.exposed_spot(), reach: shower.rain.reach }
}

// The words that the rain can reach, apart from those that it has already washed out.
pub fn Flight.exposed_words(self) -> List<Word> {
  exposure = @exposure() else return []
  @letter.words.filter(word => word.is_legible() and exposure.covers(word))
}

// Where a drop lands, if the plane stays as it is.
pub fn Flight.landing_of(self, drop: Drop) -> Spot {
  center = @tilt.exposed_spot()
  Spot { x: center.x + drop.right, y: center.y + drop.down }
}

// The roll that the water adds.
pub fn Flight.sag(self) -> F64 {
  excess = F64(@letter.water_on(:right) - @letter.water_on(:left))
  greatest_sag * (excess * sag_per_drop / greatest_sag).tanh()
}

// Flies on in small steps, so that a slow screen doesn't change how the plane handles.
pub fn Flight.advance(edit self, seconds: F64, stick: Tilt) {
  claim @letter.original == old @letter.original

  steps = (seconds * steps_a_second).ceil().to_int_clamped()
  wanted = stick.limited() + Tilt { roll: @sag() }
  for _ in 0..steps {
    @glide(seconds / F64(steps), wanted)
    @catch_drops()
  }
}

fn Flight.glide(edit self, seconds: F64, wanted: Tilt) {
  (roll, dive) = @route.gust_at(@distance)
  pull = wanted + Tilt { roll, dive } - @tilt
  @spin += (pull * stiffness - @spin * damping) * seconds
  @tilt += @spin * seconds
  speed = cruising_speed * (1.0 + dive_boost * @tilt.dive)
  @distance = min(@distance + speed * seconds, @route.length)
}

fn Flight.catch_drops(edit self) {
  while @drops.get(@landings.size) is some(drop) and drop.distance <= @distance {
    spot = @landing_of(drop)
    @letter.catch_drop(spot)
    @landings.push(spot)
  }
}
