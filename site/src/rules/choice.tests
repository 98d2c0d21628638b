import ./reply { reply_for }
import ./tone { tone_of }

// The lines that a word or two add to the reply.
fn lines_added(text: Str, more: Str) -> List<Text> {
  without = reply_for(text).lines
  reply_for("{text} {more}").lines.filter(line => not without.has(line))
}

test "the words of the choices are plain, and all different" {
  words = Choice.all.flat_map(choice => [Text(choice.first), Text(choice.second)])
  expect Set.of(words).size == 30
  for word in words { expect tone_of(word) == :plain and parts_of(word) == [word] }
}

test "with two hearts or three, one of a pair is answered in a line of its own" {
  text = each("Love", "Dear sweet kind lovely friend")
  for choice in Choice.all {
    for (word, other) in [(choice.first, choice.second), (choice.second, choice.first)] {
      [line] = lines_added(text, word) else panic("there should be one more line")
      expect line.lower_ascii().contains(word) and not line.lower_ascii().contains(other)
    }
  }
}

test "with both of a pair, the reply asks which was meant" {
  expect lines_added("Love", "ginger lemon")
    == ["But you wrote both “lemon” and “ginger”. Which did you mean?"]
}

test "with fewer than two hearts, the reply doesn't mention a choice" {
  text = each("Dear sweet oaf", "Love oaf", "Oaf oaf oaf oaf")
  for more in ["lemon", "ginger", "lemon ginger"] {
    expect reply_for("{text} {more}") == reply_for(text)
    expect reply_for(more).mood == :puzzled and reply_for(more).lines.size == 3
  }
}

test "a choice never changes the hearts" (choice: Choice) {
  text =
    each("", "Love", "Dear sweet kind lovely", "Dear sweet kind lovely friend", "Dear dear oaf")
  for more in [Text(choice.first), Text(choice.second), "{choice.first} {choice.second}"] {
    expect reply_for("{text} {more}").mood == reply_for(text).mood
  }
}

test "a pair's word counts once in any case or punctuation, but not with an ending" {
  expect lines_added("Love", each("LEMON!", "(lemon),lemon")) == lines_added("Love", "lemon")
  expect lines_added("Love", "lemons gingerly").is_empty()
}

test "a note of one's own may hold several choices, and each is answered" {
  expect lines_added("Love", "tuba lemon")
    == lines_added("Love", "lemon") + lines_added("Love", "tuba")
}
