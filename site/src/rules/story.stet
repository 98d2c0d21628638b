// A quarrel in three flights, and where each of its letters leads.
import json { Json }
import ./choice { Choice, Doubt, Side }
import ./mood { mood_after }
import ./note { Hour, Note }
import ./weather { Route }

// A story's five notes. A third is known by the word that settled the second.
pub type Chapter = opening | warm | sore | third(Side)
pub Chapter is Json

// How many letters come before this one.
pub fn Chapter.position(self) -> Size {
  match self {
    :opening => 0
    :warm | :sore => 1
    :third(_) => 2
  }
}

// An ending is known by the words that settled the second and third letters.
pub data Fate { earlier: Side, later: Side }
pub Fate is Json

pub const fates: List<Fate> =
  Side.all.flat_map(earlier => Side.all.map(later => Fate { earlier, later }))

pub data Ending { title: Text, text: Text }

pub data OpeningNote { text: Text, hour: Hour, route: Route }

pub data SecondNotes { warm: Text, sore: Text, choice: Choice, hour: Hour }

// The endings are in the order of the choice's words, and so are a story's third notes.
pub data ThirdNote { text: Text, choice: Choice, hour: Hour, endings: [Ending; 2] }

pub data Story {
  // This is also the key under which the story's letters, hearts and endings are saved.
  title: Text,
  recipient: Text,
  opening: OpeningNote,
  // The later notes share a route, and have more to wash out than the opening note.
  later_route: Route,
  second: SecondNotes,
  thirds: [ThirdNote; 2],
}

pub fn Story.note(self, chapter: Chapter) -> Note {
  claim result.choice == @choice_in(chapter)

  (text, hour) = match chapter {
    :opening => (@opening.text, @opening.hour)
    :warm => (@second.warm, @second.hour)
    :sore => (@second.sore, @second.hour)
    :third(side) => (@thirds[Int(side)].text, @thirds[Int(side)].hour)
  }

  route = if chapter == :opening { @opening.route } else { @later_route }
  Note { recipient: @recipient, text, hour, route, choice: @choice_in(chapter) }
}

fn Story.choice_in(self, chapter: Chapter) -> Choice? {
  match chapter {
    :opening => none
    :warm | :sore => @second.choice
    :third(side) => @thirds[Int(side)].choice
  }
}

pub fn Story.ending(self, fate: Fate) -> Ending {
  @thirds[Int(fate.earlier)].endings[Int(fate.later)]
}

// Where a note comes in the stories.
pub data Place { story: Story, chapter: Chapter }

pub fn Place.note(self) -> Note { @story.note(@chapter) }

// What a letter leads to.
pub type Sequel = note(Chapter) | ending(Fate) | waiting(Doubt)

pub fn Story.sequel(self, chapter: Chapter, words: [Text]) -> Sequel {
  claim if chapter == :opening {
    result == :note(if mood_after(words).hearts >= 2 { :warm } else { :sore })
  }

  // A later letter leads on only if it settles the choice that its own note holds.
  claim if @note(chapter).choice is some(choice) {
    match choice.outcome(words) {
      :unsettled(doubt) => result == :waiting(doubt)
      :settled(side) => match chapter {
        :third(earlier) => result == :ending(Fate { earlier, later: side })
        else => result == :note(:third(side))
      }
    }
  }

  // No story goes round in a circle, skips a letter or ends early.
  claim if result is :note(next) { next.position() == chapter.position() + 1 }
  claim if result is :ending(_) { chapter.position() == 2 }

  choice =
    @choice_in(chapter) else return :note(if mood_after(words).hearts >= 2 { :warm } else { :sore })
  match (chapter, choice.outcome(words)) {
    (_, :unsettled(doubt)) => :waiting(doubt)
    (:third(earlier), :settled(later)) => :ending(Fate { earlier, later })
    (_, :settled(side)) => :note(:third(side))
  }
}
