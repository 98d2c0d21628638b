// Ways for a test to get a note to the far window.
import ./flight { Flight, Tilt }
import ./letter { Letter, Word, wash_out }
import ./note { Note }
import ./tone { tone_of }

pub fn rude_words(note: Note) -> List<Text> {
  note.letter().original.filter(word => tone_of(word) == :rude)
}

// The note as a perfect flight would leave it, without its rude words and the `unwanted` ones.
pub fn washed(note: Note, unwanted: [Text] = []) -> Letter {
  wash_out(note.text, rude_words(note) + unwanted)
}

// The first word that's left and is either rude or `unwanted`.
fn next_target(letter: Letter, unwanted: [Str]) -> Word? {
  letter.words.first_where(word => {
    word.is_legible() and (unwanted.has(word.text) or tone_of(word.text) == :rude)
  })
}

// Aims at the next target, allowing for the sag but not for the wind. With none left, or in a
// downpour, it dives.
pub fn careful_stick(flight: Flight, unwanted: [Str] = []) -> Tilt {
  shelter = Tilt { dive: 1.1 }
  if flight.route.shower_from(flight.distance)?.rain == :downpour { return shelter }
  word = next_target(flight.letter, unwanted) else return shelter
  center = word.area.center()
  Tilt.exposing(F64(center.x), F64(center.y)) - Tilt { roll: flight.sag() }
}

// The pilot only looks twice a second, which is slower than a person.
pub fn flown(note: Note, seed: Int, pilot: fn(Flight) -> Tilt) -> Letter {
  var flight = note.flight(seed)
  while not flight.has_arrived() { flight.advance(0.5, pilot(flight)) }
  flight.letter
}
