import ./letter { written }
import ./sag { greatest_sag }
import ./sheet { Wing }
import ./weather { Shower }

fn through(rain: Rain, wind: F64 = 0.0) -> Flight {
  route = Route { length: 100.0, wind, showers: [Shower { rain, start: 20.0, end: 80.0 }] }
  Flight(written("pitter patter ".repeat(16)), route, 7)
}

fn hold(edit flight: Flight, stick: Tilt, seconds: Int) {
  for _ in 0..seconds * 20 { flight.advance(0.05, stick) }
}

test "the plane settles with the place that it's aimed at exposed" {
  var flight = through(:drizzle)
  flight.advance(1.5, Tilt.exposing(100.0, 600.0))
  expect flight.exposure() == Exposure { center: Spot { x: 100, y: 600 }, reach: 26 }
  expect flight.letter.marks.is_empty()
}

test "a dipped wing catches the rain, and then sags" {
  side = each(-1.0, 1.0)
  var flight = through(:shower)
  hold(edit flight, Tilt { roll: 0.3 * side, dive: -0.6 }, 11)
  (left, right) = (flight.letter.water_on(:left), flight.letter.water_on(:right))
  expect (left, right) == if side < 0.0 { (48, 0) } else { (0, 48) }

  // With the stick let go, the wet wing stays low.
  hold(edit flight, Tilt {}, 2)
  expect 0.2 < flight.tilt.roll * side < greatest_sag
}

// The drizzle has 30 drops, and its ring is small enough to be dodged in a wind.
type Drops = Int where 1 <= it <= 30

test "a wet wing rides lower than a dry one, however they're both steered" (
  drops: Drops,
  wing: Wing,
  moves: [(i8, i8); 4],
) {
  side = if wing == :left { -1.0 } else { 1.0 }
  dodge = Tilt { roll: 1.25 * side, dive: -0.6 }
  var wet = through(:drizzle, wind: 0.05), dry = through(:drizzle, wind: 0.05)
  while wet.exposure() is not none {
    wet.advance(
      0.05,
      if wet.letter.marks.size < drops { Tilt { roll: 0.3 * side, dive: -0.6 } } else { dodge },
    )
    dry.advance(0.05, dodge)
  }

  expect wet.letter.water_on(wing) >= drops and dry.letter.marks.is_empty()
  for (roll, dive) in moves {
    stick = Tilt { roll: F64(roll) / 50.0, dive: F64(dive) / 50.0 }
    hold(edit wet, stick, 2)
    hold(edit dry, stick, 2)
    expect (wet.tilt.roll - dry.tilt.roll) * side > 0.005
    expect (wet.tilt.roll - dry.tilt.roll).is_near(wet.sag(), 0.001)
  }
}

test "a wing that's tipped right out of the rain stays dry" {
  var flight = through(:shower)
  hold(edit flight, Tilt { roll: 1.25 }, 10)
  expect flight.landings.size == 48 and flight.letter.marks.is_empty()
}

test "a dive is faster than a climb, but both arrive" {
  var diving = through(:drizzle), climbing = through(:drizzle)
  hold(edit diving, Tilt { dive: 99.0 }, 8)
  hold(edit climbing, Tilt { dive: -99.0 }, 8)
  expect diving.has_arrived() and not climbing.has_arrived()
  hold(edit climbing, Tilt { dive: -99.0 }, 9)
  expect climbing.distance == 100.0 and climbing.exposure() is none
}

test "the frame rate makes no difference to where the plane gets" {
  var slow = through(:drizzle, wind: 0.1), fast = through(:drizzle, wind: 0.1)
  for _ in 0..4 { slow.advance(0.25, Tilt { roll: 0.6, dive: 0.3 }) }
  for _ in 0..144 { fast.advance(1.0 / 144.0, Tilt { roll: 0.6, dive: 0.3 }) }
  expect slow.tilt.roll.is_near(fast.tilt.roll, 0.005)
  expect slow.distance.is_near(fast.distance, 0.05)
}

test "a word only gets wet while it's shown as exposed" (rain: Rain, moves: [(i8, i8); 5]) {
  var flight = through(rain, wind: 0.1)
  for (roll, dive) in moves {
    for _ in 0..240 {
      before = flight.letter.words.map(word => word.drops)
      flight.advance(1.0 / 120.0, Tilt { roll: F64(roll) / 100.0, dive: F64(dive) / 100.0 })
      for i, word in flight.letter.words {
        if word.drops > before[i] {
          expect flight.rain() == rain and flight.exposure()?.covers(word) == true
        }
      }
    }
  }
}

test "a stalled frame skips no drop, and a frame of no length repeats none" {
  var flight = through(:downpour)
  flight.advance(5.0, Tilt {})
  expect flight.landings.size == 50
  flight.advance(0.0, Tilt {})
  expect flight.landings.size == 50
  flight.advance(60.0, Tilt {})
  expect flight.landings.size == 100 and flight.letter.marks == flight.landings
}

test "a drop lands at its own offset from the middle of the ring" {
  var flight = through(:downpour)
  while flight.landings.is_empty() { flight.advance(0.05, Tilt.exposing(200.0, 500.0)) }
  drop = flight.drops[0]
  expect drop.right != drop.down
  expect flight.landings == [Spot { x: 200 + drop.right, y: 500 + drop.down }]
}

test "the plane arrives, however the stick is thrown about" (rain: Rain, moves: [(i8, i8, u8); 6]) {
  var flight = through(rain, wind: 0.11), seconds = 0.0
  while not flight.has_arrived() {
    expect seconds < 18.0
    for (roll, dive, length) in moves {
      frame = F64(Int(length) + 1) / 256.0
      flight.advance(frame, Tilt { roll: F64(roll) / 50.0, dive: F64(dive) / 50.0 })
      seconds += frame
    }
  }
}
