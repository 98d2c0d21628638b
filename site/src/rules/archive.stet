// The letters, in the form in which they're saved. A save may have been damaged, so its letters
// are only believed once they've been played out again.
import json { Json }
import ./correspondence { Correspondence, Sent }
import ./letter { words_of }
import ./sheet { Spot }
import ./story { Chapter, Story }

// The words follow from the marks, and are saved to show whether they still do.
pub type SavedLetter { chapter: Chapter, marks: List<(Int, Int)>, words: List<Text> }
pub SavedLetter is Json

fn SavedLetter.of(sent: Sent) -> SavedLetter {
  SavedLetter {
    chapter: sent.chapter,
    marks: sent.letter.marks.map(mark => (mark.x, mark.y)),
    words: sent.letter.survivors(),
  }
}

fn SavedLetter.restore(self, story: Story) -> Sent? {
  claim if result is some(sent) {
    sent.chapter == @chapter
      and sent.letter.survivors() == @words
      and sent.letter.marks == @marks.map(((x, y)) => Spot { x, y })
  }

  // A route has the same number of drops whatever the seed, and none leaves two marks.
  note = story.note(@chapter)
  if @marks.size > note.route.drops(0).size { return none }
  var letter = note.letter()
  for (x, y) in @marks {
    spot = Spot { x, y }
    if not (0 <= y <= sheet.height and spot.faces_the_sky()) { return none }
    letter.catch_drop(spot)
  }

  if letter.survivors() == @words { Sent { chapter: @chapter, letter } } else { none }
}

// The keys are the stories' titles.
pub type Archive { stories: Map<Text, List<SavedLetter>> = Map() }
pub Archive is Json

pub fn Archive.new() -> Archive { Archive {} }

// A story's letters, as far as the first that's damaged or doesn't follow.
pub fn Archive.open(self, story: Story) -> Correspondence {
  claim identical(result.story, story)

  var kept = Correspondence(story)
  for i, saved in @stories.get(story.title) else [] {
    sent = saved.restore(story) else break
    if sent.chapter.position() != i or not kept.keep(sent) { break }
  }

  kept
}

// Returns false if the letter doesn't follow from those that are here.
pub fn Archive.keep(edit self, story: Story, sent: Sent) -> Bool {
  spec is_its_note = sent.letter.original == words_of(story.note(sent.chapter).text)
  claim result == (is_its_note and (old self).open(story).leads_to(sent.chapter))
  claim result or identical(self, old self)
  claim every title, letters in old @stories {
    title == story.title or @stories.get(title) == letters
  }

  var kept = @open(story)
  if not kept.keep(sent) { return false }
  @stories[story.title] = kept.letters.map(it => SavedLetter.of(it))
  true
}
