// The recipient's reply. They're given the surviving words and nothing else: not the letter that
// they came from, the marks on it or how it was flown.
import unicode
import ./choice { Choice }
import ./letter { Letter, is_abridged }
import ./mood { Mood, mood_after }
import ./remarks
import ./signature { writer_of }
import ./tone { noticed, parts_of, stem_of }

pub data Reply { mood: Mood, lines: List<Text> }

// The page shows the words and the reply from one of these, so they always go together.
pub type Delivery { pub readonly words: List<Text>, pub readonly reply: Reply }
  claim @reply == reply_to(@words)

pub fn deliver(letter: Letter) -> Delivery {
  claim result.words == letter.survivors()
  claim is_abridged(result.words, letter.original)

  words = letter.survivors()
  Delivery { reply: reply_to(words), words }
}

// Two letters that leave the same words get the same reply, however else they differ.
pub proof fn only_the_words_matter(one: Letter, other: Letter) {
  require one.survivors() == other.survivors()
  claim if deliver(one) returns first {
    if deliver(other) returns second { first.reply == second.reply }
  }
}

fn reply_to(words: [Text]) -> Reply {
  claim result.mood == mood_after(words)

  // The word that settles a choice is answered in a line of its own.
  claim every choice in Choice.all {
    if choice.outcome(words) is :settled(side) { result.lines.has(remarks.answer(choice, side)) }
  }

  // A signed letter is greeted by name, as warmly as it's answered.
  claim if writer_of(words) is some(writer) {
    result.lines[0] == match result.mood.hearts {
      3 => "Dearest {writer.signature},"
      2 => "Dear {writer.signature},"
      else => "{writer.signature},"
    }
  }

  // The greeting is a line of its own, and nothing stands in for it if there's no name.
  claim result.lines[if writer_of(words) is none { 0 } else { 1 }] == manners(result.mood).0

  mood = mood_after(words)
  middle = match mood {
    :furious | :hurt | :wary => complaints(words)
    :touched | :delighted => compliments(words)
    :puzzled => [bafflement(words)]
  }

  answers = Choice.all.filter_map(choice => answer_to(choice, words))
  (opening, closing) = manners(mood)
  Reply {
    mood,
    lines: greeting(words, mood) + [Text(opening)] + middle + answers + [Text(closing)],
  }
}

// One line, or none if the words don't end with a name.
fn greeting(words: [Text], mood: Mood) -> List<Text> {
  writer = writer_of(words) else return []
  endearment = match mood {
    :delighted => "Dearest "
    :touched => "Dear "
    :furious | :hurt | :puzzled | :wary => ""
  }

  ["{endearment}{writer.signature},"]
}

table manners(mood: Mood) -> (Literal, Literal) {
  :furious   => ("How dare you.", "I am closing this window.")
  :hurt      => ("Well. That stung.", "I think I need a few days.")
  :puzzled   => ("Your note came through the rain.", "Was there something you wanted to say?")
  :wary      => ("I nearly smiled at this. Nearly.", "Try again, and I may put the kettle on.")
  :touched   => ("It's a bit smudged, but I think I follow.", "Come round when the rain stops.")
  :delighted => ("Oh! I have read this three times.", "I'm drying it on the stove, to keep forever.")
}

// Quotes the first and the last of the rude words.
fn complaints(words: [Text]) -> List<Text> {
  ends_of(noticed(:rude, words)).map(word => {
    retort = remarks.retort(stem_of(word)) else "I shall remember that."
    "“{capitalized(word)}”? {retort}"
  })
}

fn compliments(words: [Text]) -> List<Text> {
  quoted = ends_of(noticed(:kind, words)).map(word => "“{word}”").join(" and ")
  parts = words.flat_map(word => parts_of(word))
  topics = ends_of(parts.filter_map(part => remarks.fond_remark(part)).map(it => Text(it)))
  ["You wrote {quoted}, and I thought you were cross with me."] + topics
}

fn answer_to(choice: Choice, words: [Text]) -> Text? {
  match choice.outcome(words) {
    :settled(side) => Text(remarks.answer(choice, side))
    :unsettled(:both_words) => {
      "But you wrote both “{choice.first}” and “{choice.second}”. Which did you mean?"
    }
    :unsettled(:too_few_hearts | :neither_word) => none
  }
}

fn bafflement(words: [Text]) -> Text {
  if words.is_empty() {
    return "It is a wet piece of paper, with nothing on it at all."
  }

  "I can make out {words.size.with_noun("word", "words")}, and I am none the wiser."
}

// The first and the last, or just the first if they're the same.
fn ends_of(items: [Text]) -> List<Text> {
  first = items.first() else return []
  last = items[items.size - 1]
  if first == last { [first] } else { [first, last] }
}

fn capitalized(word: Str) -> Text {
  var text = ""
  for (at, character) in unicode.char_indices(word) {
    text.push_char(if at == 0 { unicode.title_char(character) } else { character })
  }

  text
}
