import ./choice { Side }
import ./pilot { washed }
import ./stories

// How a note is flown: not at all well, or with its rude words and some of its pair washed out.
pub type Flying = dry | keep_both | keep_neither | keep(Side)

pub fn sent_as(story: Story, chapter: Chapter, flying: Flying) -> Sent {
  note = story.note(chapter)
  (first, second) = (note.choice?.first else "", note.choice?.second else "")
  letter = match flying {
    :dry => note.letter()
    :keep_both => washed(note)
    :keep_neither => washed(note, [first, second])
    :keep(:first) => washed(note, [second])
    :keep(:second) => washed(note, [first])
  }

  Sent { chapter, letter }
}

// Where each letter leads, by the rules that README.md gives under Stories, with no words in them.
fn model_next(letters: [(Chapter, Flying)]) -> Chapter? {
  match letters.last() {
    none => :opening
    some((:opening, :dry)) => :sore
    some((:opening, _)) => :warm
    some((:warm | :sore, :keep(side))) => :third(side)
    else => none
  }
}

// A step flies the note that the story is waiting on, or else any note, as a stale tab might.
type Steps = List<(Chapter?, Flying)> where it.size <= 8
type StoryNumber = Int where 0 <= it < 5

test "what's kept agrees with a plain model" (number: StoryNumber, steps: Steps) {
  story = stories.all[number]
  var kept = Correspondence(story), model = List<(Chapter, Flying)>()
  for (chosen, flying) in steps {
    chapter = chosen else kept.next_chapter()
    place = List
      .filled_by(model.size + 1, i => i)
      .first_where(size => model_next(model[..size]) == chapter)
    expect kept.keep(sent_as(story, chapter, flying)) == (place is not none)
    if place is some(size) { model = model[..size] + [(chapter, flying)] }
    expect kept.letters == model.map(((it, how)) => sent_as(story, it, how))

    (last, how) = model.last() else continue
    if (last, how) is (:third(earlier), :keep(later)) {
      expect kept.fate() == Fate { earlier, later } and kept.next_chapter() == :opening
    } else {
      expect kept.fate() is none and kept.next_chapter() == (model_next(model) else last)
    }
  }
}

test "a letter isn't kept as any note but its own" {
  (cake, trumpet) = (stories.all[0], stories.all[1])
  var kept = Correspondence(cake)
  expect not kept.keep(sent_as(trumpet, :opening, :dry))
  expect not kept.keep(Sent { ..sent_as(cake, :sore, :dry), chapter: :opening })
  expect kept.letters.is_empty() and kept.next_chapter() == :opening
}
