// The state of the game, and the only code that changes it.
import ./rules/flight { Tilt }
import ./rules/notes { Note }

pub type Phase = ready | flying

pub var phase = Phase.ready
pub var note: Note = notes.all[0]
pub var flight = notes.all[0].flight(0)
var stick = Tilt {}

pub fn throw() {
  @flight = @note.flight(Random.below(1_000_000))
  @phase = :flying
}

// A hidden tab gets no frames, so a longer gap than this counts as this long.
const longest_frame = 0.25

task fly {
  run while @phase == :flying

  var last_frame = await Window.next_frame()
  while not @flight.has_arrived() {
    now = await Window.next_frame()
    @flight.advance(min((now - last_frame) / 1000.0, longest_frame), @stick)
    last_frame = now
  }

  @phase = :ready
}
