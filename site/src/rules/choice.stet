// A choice is two plain words, of which the writer can only mean one. What comes of it depends on
// the words that arrive, and not on the note that held them.
import json { Json }
import ./mood { mood_after }
import ./tone { parts_of }

// The words are spelled as tone.parts_of gives them.
pub table Choice | first: Str  | second: Str {
  flavor         | "lemon"     | "ginger"
  last_slice     | "vicar"     | "landlord"
  kitchen        | "padlock"   | "shopfront"
  concert        | "duet"      | "recital"
  instrument     | "tuba"      | "triangle"
  engagement     | "opera"     | "ferry"
  hobby          | "knitting"  | "skating"
  muffler        | "giraffe"   | "lighthouse"
  loan           | "diary"     | "tortoise"
  reward         | "promotion" | "holiday"
  reform         | "meetings"  | "neckties"
  souvenir       | "donkey"    | "deckchair"
  wedding        | "chapel"    | "balloon"
  vows           | "limerick"  | "whisper"
  honeymoon      | "iceberg"   | "orchard"
}

pub type Side = first | second
pub Side is Json

pub fn Choice.word(self, side: Side) -> Str {
  if side == :first { @first } else { @second }
}

// Whether a word on the sheet is one of the pair.
pub fn Choice.is_offered_by(self, word: Str) -> Bool {
  parts_of(word).any(part => part == @first or part == @second)
}

// Which of the pair are among these words.
pub type Mention = only(Side) | both | neither

pub fn Choice.mention_in(self, words: [Text]) -> Mention {
  parts = words.flat_map(word => parts_of(word))
  match (parts.has(@first), parts.has(@second)) {
    (true, true) => :both
    (true, false) => :only(:first)
    (false, true) => :only(:second)
    (false, false) => :neither
  }
}

// The recipient won't hear of a choice in a letter that earns fewer hearts than this.
pub const hearts_to_settle = 2

pub type Doubt = too_few_hearts | both_words | neither_word
pub type Outcome = settled(Side) | unsettled(Doubt)

pub fn Choice.outcome(self, words: [Text]) -> Outcome {
  // The number is written out, so that a change to the code's own can't pass unnoticed.
  spec is_heard = mood_after(words).hearts >= 2
  spec has_first = words.flat_map(word => parts_of(word)).has(@first)
  spec has_second = words.flat_map(word => parts_of(word)).has(@second)
  claim (result == :settled(:first)) == (is_heard and has_first and not has_second)
  claim (result == :settled(:second)) == (is_heard and has_second and not has_first)
  claim (result == :unsettled(:both_words)) == (is_heard and has_first and has_second)
  claim (result == :unsettled(:too_few_hearts)) == not is_heard

  // Nobody agrees to anything while they're being insulted.
  claim if result is :settled(_) {
    every word in words { tone.tone_of(word) != :rude }
  }

  if mood_after(words).hearts < hearts_to_settle { return :unsettled(:too_few_hearts) }
  match @mention_in(words) {
    :only(side) => :settled(side)
    :both => :unsettled(:both_words)
    :neither => :unsettled(:neither_word)
  }
}
