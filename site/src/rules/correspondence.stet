// The letters that have arrived in one story.
import ./letter { Letter, words_of }
import ./story { Chapter, Fate, Sequel, Story }

// A letter's words and its reply aren't held here, since they follow from its marks.
pub data Sent { chapter: Chapter, letter: Letter }

pub type Correspondence { pub readonly story: Story, pub readonly letters: List<Sent> }
  // It's always one true story: it begins with the opening note, and each later letter is the note
  // that the one before led to.
  claim @letters.size <= 3
  claim every i, sent in @letters {
    sent.chapter.position() == i
      and sent.letter.original == words_of(@story.note(sent.chapter).text)
  }
  claim every i in 1..@letters.size {
    sequel_to(@story, @letters[i - 1]) == :note(@letters[i].chapter)
  }

fn sequel_to(story: Story, sent: Sent) -> Sequel {
  story.sequel(sent.chapter, sent.letter.survivors())
}

pub fn Correspondence.new(story: Story) -> Correspondence {
  claim identical(result.story, story) and result.letters.is_empty()

  Correspondence { story, letters: [] }
}

// Whether a letter of this chapter follows from those that are here.
pub fn Correspondence.leads_to(self, chapter: Chapter) -> Bool {
  if chapter == :opening { return true }
  before = @letters.get(chapter.position() - 1) else return false
  sequel_to(@story, before) == :note(chapter)
}

// Returns false if the letter doesn't follow from those that are here.
pub fn Correspondence.keep(edit self, sent: Sent) -> Bool {
  spec was = old @letters
  spec is_its_note = sent.letter.original == words_of((old @story).note(sent.chapter).text)
  spec place = sent.chapter.position()
  spec follows = sent.chapter == :opening
    or (place <= was.size and sequel_to(old @story, was[place - 1]) == :note(sent.chapter))
  claim result == (is_its_note and follows)

  // It replaces the letter in its place. Those before it stay as they were, and those after it go.
  claim if result { @letters == was[..place] + [sent] }
  claim if not result { identical(self, old self) }
  claim identical(@story, old @story)

  if sent.letter.original != words_of(@story.note(sent.chapter).text) { return false }
  if not @leads_to(sent.chapter) { return false }
  @letters.truncate(sent.chapter.position())
  @letters.push(sent)
  true
}

pub fn Correspondence.fate(self) -> Fate? {
  claim if result is not none { @letters.size == 3 }

  :ending(fate) = sequel_to(@story, try @letters.last()) else return none
  fate
}

// The note that the story is waiting on, or its opening note if it's finished.
pub fn Correspondence.next_chapter(self) -> Chapter {
  // Whoever flies it has their letter kept...
  claim if @leads_to(result) returns does_follow { does_follow }

  // ...and loses no letter by it, except for an unsettled one, or a story that's over.
  claim @fate() is not none
    or result.position() == @letters.size
    or (result.position() == @letters.size - 1
      and sequel_to(@story, @letters[result.position()]) is :waiting(_))
  claim if @fate() is not none { result == :opening }

  last = @letters.last() else return :opening
  match sequel_to(@story, last) {
    :note(next) => next
    :waiting(_) => last.chapter
    :ending(_) => :opening
  }
}
