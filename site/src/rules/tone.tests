test "the ink shows the rudest of the words that are joined" {
  joint = each(",", "-", "—", "...", "/", "😡")
  for (first, second, tone) in [
    ("you", "oaf", Tone.rude),
    ("love", "don't", :rude),
    ("Zoë", "LOVE", :kind),
    ("glove", "knot", :plain),
  ] {
    expect tone_of("{first}{joint}{second}") == tone and tone_of("{second}{joint}{first}") == tone
  }
}

test "an apostrophe is part of its word, however it's typed" {
  expect tone_of("don{each("'", "’", "‘")}t") == :rude
}

test "an accent or a soft hyphen doesn't cut a word in two" {
  expect tone_of(each("No\u{308}el", "no\u{ad}tice", "ratón")) == :plain
}

// README.md names these, so they're written out here, and not looked up.
const promised = listed("""
  aint arent cant couldnt didnt doesnt dont hadnt hasnt havent isnt mustnt shouldnt wasnt werent
  wont wouldnt arse arsehole ass asshole bastard bitch bloody crap fuck fucking hell piss shit
  """)

// These stand for all of the words that end in n't.
const contractions = listed("ain't can't didn't don't isn't shan't won't")

pub fn known_words(tone: Tone) -> List<Text> {
  match tone {
    :rude => insults + denials + promised + contractions
    :kind => kindnesses
    :plain => []
  }
}

test "each known word counts once, with or without an ending, however it's written" {
  (tone, ending) = (each(Tone.rude, Tone.kind), each("", "s", "'s"))
  for word in known_words(tone) {
    part = word + ending
    for spelling in [
      part,
      unicode.upper(part),
      part.replace("'", "’"),
      "(‘{part}’!)",
      "a-{part},b",
    ] {
      expect tone_of(spelling) == tone
      expect noticed(:rude, [spelling]) + noticed(:kind, [spelling]) == [part]
    }
  }
}

test "no other ending gives a word a tone, and nor does a second one" {
  known = known_words(:rude) + known_words(:kind)
  counted = Set.of(known.flat_map(word => [word, word + "s", word + "'s"]))
  ending = each("es", "ed", "ing", "ly", "'d", "'ve", "ss", "s's", "'ss", "'s's", "''s")
  for word in known {
    expect (tone_of(word + ending) != :plain) == counted.has(word + ending)
  }
}

test "a word that's an s or an apostrophe away from a known one can still be plain" {
  expect tone_of(each("as", "mis", "kisse", "s", "he'll", "want", "nt")) == :plain
}
