import ./correspondence { Flying, sent_as }
import ./flight { Tilt }
import ./pilot { careful_stick, flown }
import ./stories

// An archive in which each of these stories has been told to its first ending.
pub fn finished(told: [Story]) -> Archive {
  var archive = Archive()
  for story in told {
    for chapter in [Chapter.opening, :warm, :third(:first)] {
      note = story.note(chapter)
      letter = flown(note, 1, it => careful_stick(it, [note.choice?.second else ""]))
      expect archive.keep(story, Sent { chapter, letter })
    }
  }

  archive
}

fn reloaded(archive: Archive) -> Archive { json.decode<Archive>(json.encode(archive)) }

type StoryNumber = Int where 0 <= it < 2
type Steps = List<(StoryNumber, Chapter?, Flying)> where it.size <= 8

test "each story reads back as it was kept, whatever is kept in another" (steps: Steps) {
  var archive = Archive(), unsaved = stories.all[..2].map(story => Correspondence(story))
  for (number, chosen, flying) in steps {
    story = stories.all[number]
    sent = sent_as(story, chosen else unsaved[number].next_chapter(), flying)
    expect archive.keep(story, sent) == unsaved[number].keep(sent)
    archive = reloaded(archive)
    for kept in unsaved { expect archive.open(kept.story) == kept }
  }
}

test "a letter that was really flown reads back mark for mark" {
  story = stories.all[each(0..5)]
  letter = flown(story.note(:opening), 7, it => careful_stick(it))
  var archive = Archive()
  expect archive.keep(story, Sent { chapter: :opening, letter }) and letter.marks.size > 40
  expect reloaded(archive).open(story).letters == [Sent { chapter: :opening, letter }]
}

test "a letter that caught every drop reads back" {
  story = stories.all[each(0..5)]
  var archive = Archive()
  for chapter in [Chapter.opening, :sore] {
    note = story.note(chapter)
    letter = flown(note, 7, _ => Tilt {})
    expect letter.marks.size == note.flight(7).drops.size
    expect archive.keep(story, Sent { chapter, letter })
    expect reloaded(archive).open(story).letters.last() == Sent { chapter, letter }
  }
}

type Damage = mark(Int, Int) | flood | no_marks | word | chapter | missing | repeated

fn spoil(edit letters: List<SavedLetter>, place: Int, damage: Damage) {
  match damage {
    :mark(x, y) => letters[place].marks.push((x, y))
    :flood => letters[place].marks.grow_by(1000, (380, 50))
    :no_marks => letters[place].marks.clear()
    :word => letters[place].words.push("oaf")
    :chapter => letters[place].chapter = :sore
    :missing => _ = letters.remove(place)
    :repeated => letters[place] = letters[(place + 2) % 3]
  }
}

test "a damaged letter goes with those after it, and spares the rest" {
  (cake, trumpet) = (stories.all[0], stories.all[1])
  whole = finished([cake, trumpet])
  (most, least) = (Int.max_value(), Int.min_value())
  for damage in [
    Damage.mark(5, 5), :mark(380, least), :mark(380, most), :mark(least, 400), :mark(most, 400),
    :flood, :no_marks, :word, :chapter, :missing, :repeated,
  ] {
    for place in 0..3 {
      var archive = copy whole
      spoil(edit archive.stories.get_or_insert("The cake", []), place, damage)
      expect archive.open(cake).letters == whole.open(cake).letters[..place]
      expect archive.open(trumpet) == whole.open(trumpet)
    }
  }
}

test "whatever a save holds, the story can go on" (letters: List<SavedLetter>) {
  cake = stories.all[0]
  var archive = Archive()
  archive.stories["The cake"] = letters
  expect archive.keep(cake, sent_as(cake, archive.open(cake).next_chapter(), :dry))
}
