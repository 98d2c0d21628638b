// Ways for a test to get a note to the far window.
import ./flight { Flight, Tilt }
import ./letter { Letter, Word }
import ./notes { Note }
import ./tone { tone_of }

// The first word that's left and is either rude or `unwanted`.
pub fn next_target(letter: Letter, unwanted: [Str]) -> Word? {
  letter.words.first_where(word => {
    word.is_legible() and (unwanted.has(word.text) or tone_of(word.text) == :rude)
  })
}

// Aims at the next target, allowing for the sag but not for the wind. With none left, or in a
// downpour, it dives.
pub fn careful_stick(flight: Flight, unwanted: [Str] = []) -> Tilt {
  shelter = Tilt { dive: 1.1 }
  if flight.route.shower_from(flight.distance)?.rain == :downpour { return shelter }
  word = next_target(flight.letter, unwanted) else return shelter
  center = word.area.center()
  Tilt.exposing(F64(center.x), F64(center.y)) - Tilt { roll: flight.sag() }
}

// The pilot only looks twice a second, which is slower than a person.
pub fn flown(note: Note, seed: Int, pilot: fn(Flight) -> Tilt) -> Letter {
  var flight = note.flight(seed)
  while not flight.has_arrived() { flight.advance(0.5, pilot(flight)) }
  flight.letter
}

// The note with its rude words and the `unwanted` ones washed out by hand, and no other mark.
pub fn washed(note: Note, unwanted: [Str] = []) -> Letter {
  var letter = note.letter()
  while next_target(letter, unwanted) is some(word) { letter.catch_drop(word.area.center()) }
  letter
}
