pub fn written(text: Str) -> Letter { Letter.write(text) else panic("the letter should fit") }

fn drip(edit letter: Letter, position: Int, drops: Int) {
  for _ in 0..drops { letter.catch_drop(letter.words[position].area.center()) }
}

// The text with each of these words washed out by hand, and no other mark.
pub fn wash_out(text: Str, unwanted: [Text]) -> Letter {
  var letter = written(text)
  for position, word in words_of(text) {
    if unwanted.has(word) { drip(edit letter, position, 5) }
  }

  letter
}

test "the fifth drop washes a word out" {
  var letter = written("I will never forgive you")
  drip(edit letter, 2, 4)
  expect letter.survivors().join(" ") == "I will never forgive you"
  drip(edit letter, 2, 1)
  expect letter.survivors().join(" ") == "I will forgive you"
}

test "of two words that are spelled alike, only the wet one goes" {
  var letter = written("no you no me")
  drip(edit letter, 2, 5)
  expect letter.survivors().join(" ") == "no you me"
}

test "a drop in the gap between two words wets the nearer one, or neither" {
  var letter = written("so sad")
  area = letter.words[0].area
  for gap in [6, 7, 11, 12, 13] { letter.catch_drop(Spot { x: area.right + gap, y: area.top }) }
  expect letter.words.map(word => word.drops) == [1, 2]
}

test "a drop weighs on the wing that it marks, and one that misses weighs nothing" {
  var letter = written("Hello")
  for (x, y) in [(100, 600), (90, 500), (500, 600), (380, 600), (5, 5), (800, 600)] {
    letter.catch_drop(Spot { x, y })
  }

  expect letter.marks.size == 4
  expect (letter.water_on(:left), letter.water_on(:right)) == (2, 1)
}

test "any white space divides words, and a blank letter has none" {
  expect written(" a\n\nb\u{a0}c ").survivors() == ["a", "b", "c"]
  expect written("").survivors().is_empty()
}

test "a letter that's too long isn't written" {
  expect Letter.write("far too long ".repeat(40)) is none
}

type Position = Int where 0 <= it < 7

test "whichever order words are washed in, the rest keep theirs" (washed: List<Position>) {
  var letter = written("0 1 2 3 4 5 6")
  for position in washed { drip(edit letter, position, 5) }
  var expected = List<Text>()
  for position in 0..7 {
    if not washed.any(other => other == position) { expected.push("{position}") }
  }

  expect letter.survivors() == expected
}
