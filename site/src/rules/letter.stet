// A letter, and what the rain has done to it. The plane and the flat copy are two pictures of this
// one value, so neither has any marks of its own.
import unicode
import ./handwriting
import ./layout
import ./sheet { Area, Spot, Wing }

// A drop wets the ink this far from where it lands.
pub const splash = 6

pub const drops_to_wash = 5

pub data Word { text: Text, area: Area, drops: Int = 0 }

pub fn Word.is_legible(self) -> Bool { @drops < drops_to_wash }

pub fn Word.is_splashed_from(self, spot: Spot) -> Bool { @area.is_within(splash, spot) }

pub type Letter {
  pub readonly original: List<Text>,
  pub readonly words: List<Word>,
  pub readonly marks: List<Spot>,
}
  // Rain never respells a word or moves it in the order.
  claim @words.size == @original.size
  claim every i, word in @words { word.text == @original[i] }
  // The words lie on the top of the plane, in reading order and clear of each other.
  claim every word in @words { layout.is_on_top(word.area) }
  claim every later in 0..@words.size {
    every earlier in 0..later {
      layout.is_read_before(@words[earlier].area, @words[later].area)
    }
  }
  // A word is blurred by exactly the marks that can be seen on it.
  claim every word in @words {
    word.drops == @marks.count(mark => word.is_splashed_from(mark))
  }
  // No mark is on a folded corner, where the flat copy would show it and the plane couldn't.
  claim every mark in @marks { mark.faces_the_sky() }

// Returns none if the text doesn't fit on the sheet.
pub fn Letter.write(text: Str) -> Letter? {
  claim if result is some(letter) {
    letter.original == words_of(text) and letter.marks.is_empty()
  }

  // A short note is never refused.
  spec wanted = words_of(text)
  claim if wanted.size <= 9 and every word in wanted { handwriting.width_of(word) <= 190 } {
    result is not none
  }

  original = words_of(text)
  areas = try layout.arrange(original)
  words = List.filled_by(original.size, i => Word { text: original[i], area: areas[i] })
  Letter { original, words, marks: [] }
}

pub fn words_of(text: Str) -> List<Text> { unicode.words(text).map(word => Text(word)) }

// A drop that misses the paper does nothing.
pub fn Letter.catch_drop(edit self, spot: Spot) {
  claim @marks == if spot.faces_the_sky() { old @marks + [spot] } else { old @marks }
  claim @original == old @original
  claim every i, word in old @words { @words[i].area == word.area }

  // A word that's been washed out never comes back.
  claim every i, word in old @words { word.is_legible() or not @words[i].is_legible() }

  // A drop does no harm to a word on another line, or off to one side.
  claim every i, word in old @words {
    if spot.y < word.area.top - splash
        or spot.y > word.area.bottom + splash
        or spot.x < word.area.left - splash
        or spot.x > word.area.right + splash {
      @words[i] == word
    }
  }

  if not spot.faces_the_sky() { return }
  @marks.push(spot)
  for edit word in @words {
    if word.is_splashed_from(spot) { word.drops += 1 }
  }
}

// The numbers are written out, so that a change to the code's own can't pass unnoticed.
pub proof fn five_drops_wash_a_word_out(letter: Letter) {
  claim every word in letter.words {
    word.is_legible() == (letter.marks.count(mark => word.area.is_within(6, mark)) < 5)
  }
}

// No part of any word is out of the rain's reach: a drop there leaves a mark, and wets that word.
pub proof fn rain_reaches_every_word(letter: Letter, spot: Spot) {
  claim every word in letter.words {
    if word.area.holds(spot) { spot.faces_the_sky() and word.is_splashed_from(spot) }
  }
}

// A drop that wets a rude word never takes a neighbor with it.
pub proof fn no_drop_wets_two_words(letter: Letter, spot: Spot) {
  require spot.faces_the_sky()
  claim every i, one in letter.words {
    every j, other in letter.words {
      i == j or not (one.is_splashed_from(spot) and other.is_splashed_from(spot))
    }
  }
}

// How many drops this wing has caught.
pub fn Letter.water_on(self, wing: Wing) -> Size { @marks.count(mark => mark.wing() == wing) }

// The words that can still be read.
pub fn Letter.survivors(self) -> List<Text> {
  claim is_abridged(result, @original)
  claim result == @words.filter(word => word.is_legible()).map(word => word.text)
  claim if @marks.is_empty() { result == @original }

  var kept = List<Text>()
  for word in @words {
    if word.is_legible() { kept.push(word.text) }
  }

  kept
}

// Whether `kept` is `original` with some words removed, and the rest in the same order.
pub spec fn is_abridged(kept: [Text], original: [Text]) -> Bool {
  if kept.is_empty() { return true }
  if original.is_empty() { return false }
  earlier = original[..original.size - 1]
  is_abridged(kept, earlier)
    or (kept[kept.size - 1] == original[original.size - 1]
      and is_abridged(kept[..kept.size - 1], earlier))
}
