// Which note is on the plane, and how far its flight has got.
import ./luck { Luck }
import ./progress
import ./rules/correspondence { Sent }
import ./rules/flight { Flight, Tilt }
import ./rules/note { Note }
import ./rules/reply { Delivery, deliver }
import ./rules/stories/cake
import ./rules/story { Place, Sequel, Story }
import ./stick

// A note that can be put on the plane.
pub type Pick = in_story(Place) | own(Note)

// What became of a letter that arrived. It's refused if it no longer follows from those kept.
pub type Aftermath = kept(Story, Sequel) | refused(Story) | no_story

pub type Phase = ready | flying | paused | arrived(Delivery, Aftermath)

pub var phase = Phase.ready

// Until the player chooses a note or throws one, the page keeps to the one that The cake is waiting
// on. Another tab can change that, and so can the letters' return, a moment after a crash.
var chosen: Pick? = none
live pick: Pick = @chosen else :in_story(progress.waiting_place(cake.quarrel))

// Where the note comes in its story. It's none for a note of one's own.
pub live place: Place? = if @pick is :in_story(place) { place } else { none }

pub live note: Note = match @pick {
  :in_story(place) => place.note()
  :own(note) => note
}

// Until it's thrown, the plane is shown at the start of its route.
var thrown: Flight? = none
pub live flight: Flight = @thrown else @note.flight(0)

// The note is the one that its place says.
tested claim if @place is some(place) { @note == place.note() }

// The window shows the words that are on the flat copy, and only once the plane is there.
tested claim if @phase is :arrived(delivery, _) {
  @flight.has_arrived() and delivery.words == @flight.letter.survivors()
}

// After a stall, the plane doesn't leap ahead by more than this many seconds.
const longest_frame = 0.25

pub fn choose(take wanted: Pick) {
  @chosen = wanted
  @thrown = none
  @phase = :ready
}

pub fn start() {
  @chosen = @pick
  @thrown = @note.flight(Luck.seed())
  stick.move_to(Tilt {})
  @phase = :flying
}

// A key that's let go in a dialog or another window is never reported, so this lets go of them all.
pub fn pause() {
  stick.release_all()
  if @phase == :flying { @phase = :paused }
}

pub fn resume() {
  if @phase == :paused { @phase = :flying }
}

task pause_when_left {
  loop {
    await Window.wait_for(["blur"])
    pause()
  }
}

task fly {
  run while @phase == :flying

  var last_frame = await Window.next_frame()
  while not @flight.has_arrived() {
    now = await Window.next_frame()
    seconds = min((now - last_frame) / 1000.0, longest_frame)
    last_frame = now
    stick.follow_pushes(seconds)
    if edit @thrown is some(flight) { flight.advance(seconds, stick.tilt) }
  }

  arrive()
}

fn arrive() {
  delivery = deliver(@flight.letter)
  aftermath: Aftermath = match @pick {
    :own(_) => :no_story
    :in_story(Place { story, chapter }) => {
      is_kept = progress.keep(story, Sent { chapter, letter: @flight.letter })
      if is_kept { :kept(story, story.sequel(chapter, delivery.words)) } else { :refused(story) }
    }
  }

  @phase = :arrived(delivery, aftermath)
}
