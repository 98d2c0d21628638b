// A note, with all that's needed to fly it.
import ./choice { Choice }
import ./flight { Flight }
import ./letter { Letter }
import ./weather { Route }

pub type Hour = afternoon | sunset | dusk | night | dawn

pub data Note { recipient: Text, text: Text, hour: Hour, route: Route, choice: Choice? = none }

pub fn Note.letter(self) -> Letter {
  Letter.write(@text) else panic("a note has to fit on the sheet")
}

pub fn Note.flight(self, seed: Int) -> Flight { Flight(@letter(), @route, seed) }
