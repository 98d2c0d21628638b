// How the recipient takes the words that arrive.
import ./tone { count_of, parts_of, tone_of, tone_of_part }

// It takes this many kind words, and no rude one, to be forgiven outright.
pub const kind_enough = 5

pub table Mood | hearts: Int | verdict: Str {
  furious      | 0           | "Furious"
  hurt         | 0           | "Hurt"
  puzzled      | 0           | "Puzzled"
  wary         | 1           | "Wary"
  touched      | 2           | "Touched"
  delighted    | 3           | "All is forgiven"
}

pub fn mood_after(words: [Text]) -> Mood {
  spec parts = words.flat_map(word => parts_of(word))
  spec is_rude = any word in words { tone_of(word) == :rude }
  spec is_kind = any part in parts { tone_of_part(part) == :kind }

  // Nobody takes offense at a letter that has no rude word, or overlooks one that's there.
  claim (result is :furious | :hurt | :wary) == is_rude

  // Washing everything out earns nothing.
  claim is_kind or result.hearts == 0

  // This is the scale that README.md gives. Its numbers are written out, so that a change to the
  // code's own can't pass unnoticed.
  spec rude = parts.count(part => tone_of_part(part) == :rude)
  spec kind = parts.count(part => tone_of_part(part) == :kind)
  claim (result.hearts == 3) == (rude == 0 and kind >= 5)
  claim (result.hearts == 2) == (rude == 0 and 1 <= kind <= 4)
  claim (result.hearts == 1) == (1 <= rude <= 2 and kind > rude)
  claim (result.hearts == 0) == (rude > 2 or kind <= rude)

  mood_for(count_of(:rude, words), count_of(:kind, words))
}

fn mood_for(rude: Size, kind: Size) -> Mood {
  if rude == 0 {
    if kind >= kind_enough { :delighted } else if kind > 0 { :touched } else { :puzzled }
  } else if rude <= 2 and kind > rude {
    :wary
  } else if rude <= 3 {
    :hurt
  } else {
    :furious
  }
}

// Washing out a rude word, or sparing a kind one, never costs a heart.
pub proof fn kindness_pays(words: [Text], kinder: [Text]) {
  require count_of(:rude, kinder) <= count_of(:rude, words)
  require count_of(:kind, kinder) >= count_of(:kind, words)
  claim mood_after(kinder).hearts >= mood_after(words).hearts
}

expect mood_for(0, 5) == :delighted and mood_for(0, 4) == :touched and mood_for(0, 1) == :touched
expect mood_for(0, 0) == :puzzled
expect mood_for(1, 2) == :wary and mood_for(2, 3) == :wary
expect mood_for(2, 2) == :hurt and mood_for(3, 5) == :hurt and mood_for(4, 5) == :furious
