import ./flight { Tilt }
import ./mood { kind_enough }
import ./reply { deliver }
import ./tone { tone_of }

fn polite(note: Note) -> Text {
  note.flight(0).letter.original.filter(word => tone_of(word) != :rude).join(" ")
}

test "each note reads well without its rude words" {
  expect all.map(note => polite(note)) == [
    "Dear Sam, you ate my cake, you wonderful friend. I will forgive you. Bring your face round "
      + "on Sunday, and I shall bake you another. Love, your hungry flatmate, Jo",
    "Mr Pike, your trumpet is the sweetest sound on our street. Please play it tonight. You are a "
      + "gifted man and I am glad to live next door. Thanks, Flat 4",
    "Nell, you darling, keep my scarf. It looks lovely on you. I am proud to be your sister, and I "
      + "miss your laugh. Come home soon. Hugs, Bea",
    "Ms Vane, you are a brilliant boss, and I enjoy this job. I admire your ideas. Do expect me on "
      + "Monday, happy as ever. Warmly, Desk Nine",
    "Robin, you gorgeous thing. I loved our walks. Your poems bring me joy. You asked a question, "
      + "and I will marry you. Kisses, Ash",
  ]
}

test "being forgiven takes every one of a note's kind words" {
  for note in all {
    expect note.flight(0).letter.original.count(word => tone_of(word) == :kind) == kind_enough
  }
}

// Aims at the first rude word that's left, allowing for the sag but not for the wind. With none
// left, or in a downpour, it dives.
fn careful_stick(flight: Flight) -> Tilt {
  shelter = Tilt { dive: 1.1 }
  if flight.route.shower_from(flight.distance)?.rain == :downpour { return shelter }
  word = flight.letter.words.first_where(it => it.is_legible() and tone_of(it.text) == :rude)
    else return shelter
  center = word.area.center()
  Tilt.exposing(F64(center.x), F64(center.y)) - Tilt { roll: flight.sag() }
}

// The pilot only looks twice a second, which is slower than a person.
fn hearts_won(note: Note, seed: Int, pilot: fn(Flight) -> Tilt) -> Int {
  var flight = note.flight(seed)
  while not flight.has_arrived() { flight.advance(0.5, pilot(flight)) }
  deliver(flight.letter).reply.mood.hearts
}

test "a careful pilot is usually forgiven" {
  for note in all {
    hearts = List.filled_by(10, seed => hearts_won(note, seed, careful_stick))
    expect hearts.count(won => won == 3) >= 6
  }
}

test "a plane that's left to itself, or kept dry, wins nothing" {
  for note in all {
    for seed in 0..4 {
      expect hearts_won(note, seed, _ => Tilt {}) == 0
      expect hearts_won(note, seed, _ => Tilt { dive: 1.25 }) == 0
    }
  }
}
