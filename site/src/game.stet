// Which note is on the plane, and how far its flight has got.
import ./luck { Luck }
import ./progress
import ./rules/correspondence { Sent }
import ./rules/flight { Tilt }
import ./rules/notes { Note }
import ./rules/reply { Delivery, deliver }
import ./rules/stories
import ./rules/story { Chapter, Sequel, Story }
import ./stick

pub type Phase = ready | flying | paused | arrived(Delivery)

pub data Place { story: Story, chapter: Chapter }

pub var phase = Phase.ready

// Where the note comes in its story. It's none for a note of one's own.
pub var place: Place? = waiting_place(stories.all[0])
pub var note: Note = waiting_place(stories.all[0]).note()
pub var flight = @note.flight(0)

// Whether the player has chosen a note, or thrown the one that the page began with.
var has_begun = false

// What the letter at the window leads to. It's none if the letter wasn't kept.
pub var sequel: Sequel? = none

// The note is the one that its place says.
tested claim if @place is some(place) { @note == place.note() }

// The window shows the words that are on the flat copy, and only once the plane is there.
tested claim if @phase is :arrived(delivery) {
  @flight.has_arrived() and delivery.words == @flight.letter.survivors()
}

// After a stall, the plane doesn't leap ahead by more than this many seconds.
const longest_frame = 0.25

fn Place.note(self) -> Note { @story.note(@chapter) }

fn waiting_place(story: Story) -> Place {
  Place { story, chapter: progress.letters_of(story).next_chapter() }
}

pub fn choose_story(story: Story) { choose_place(waiting_place(story)) }
pub fn choose_place(take chosen: Place) { choose(chosen.note(), chosen) }
pub fn choose_own(take own: Note) { choose(own, none) }

fn choose(take chosen: Note, take its_place: Place?) {
  @has_begun = true
  lay_out(chosen, its_place)
}

// After a crash, the letters only come back a moment after the page has opened.
task follow_the_first_story {
  run while not @has_begun
  restart on waiting_place(stories.all[0])

  waiting = waiting_place(stories.all[0])
  lay_out(waiting.note(), waiting)
}

fn lay_out(take chosen: Note, take its_place: Place?) {
  @place = its_place
  @note = chosen
  @flight = @note.flight(0)
  @phase = :ready
}

pub fn start() {
  @has_begun = true
  @flight = @note.flight(Luck.seed())
  stick.move_to(Tilt {})
  @phase = :flying
}

// A key that's let go in a dialog or another window is never reported, so this lets go of them all.
pub fn pause() {
  stick.release_all()
  if @phase == :flying { @phase = :paused }
}

pub fn resume() {
  if @phase == :paused { @phase = :flying }
}

task pause_when_left {
  loop {
    await Window.wait_for(["blur"])
    pause()
  }
}

task fly {
  run while @phase == :flying

  var last_frame = await Window.next_frame()
  while not @flight.has_arrived() {
    now = await Window.next_frame()
    seconds = min((now - last_frame) / 1000.0, longest_frame)
    last_frame = now
    stick.follow_pushes(seconds)
    @flight.advance(seconds, stick.tilt)
  }

  arrive()
}

fn arrive() {
  delivery = deliver(@flight.letter)
  @sequel = none
  if @place is some(Place { story, chapter }) {
    if progress.keep(story, Sent { chapter, letter: @flight.letter }) {
      @sequel = story.sequel(chapter, delivery.words)
    }
  }

  @phase = :arrived(delivery)
}
