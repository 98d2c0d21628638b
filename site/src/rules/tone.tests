test "the ink shows the rudest of the words that are joined" {
  joint = each(",", "-", "—", "...", "/", "😡")
  for (first, second, tone) in [
    ("you", "oaf", Tone.rude),
    ("love", "don't", :rude),
    ("Zoë", "LOVE", :kind),
    ("glove", "knot", :plain),
  ] {
    expect tone_of("{first}{joint}{second}") == tone and tone_of("{second}{joint}{first}") == tone
  }
}

test "an apostrophe is part of its word, however it's typed" {
  expect tone_of("don{each("'", "’", "‘")}t") == :rude
}

test "an accent or a soft hyphen doesn't cut a word in two" {
  expect tone_of(each("No\u{308}el", "no\u{ad}tice", "ratón")) == :plain
}
