import ./choice { Choice, Side }
import ./flight { Tilt }
import ./letter { words_of }
import ./note { Note }
import ./pilot { careful_stick, flown, washed }
import ./remarks
import ./reply { deliver }
import ./story { Chapter, Fate, Sequel }
import ./tone { count_of, noticed, parts_of }

const later_chapters: List<Chapter> = [:warm, :sore, :third(:first), :third(:second)]

fn later_notes() -> List<(Note, Choice)> {
  all.flat_map(story => later_chapters.map(chapter => {
    note = story.note(chapter)
    (note, note.choice else panic("a later note should have a choice"))
  }))
}

fn parts_in(text: Str) -> List<Text> { words_of(text).flat_map(word => parts_of(word)) }

test "the titles are the ones that players' saves are kept under" {
  expect all.map(story => story.title)
    == ["The cake", "The trumpet", "The scarf", "The job", "The question"]
}

test "each later note has five kind words, six rude ones or more, and no pair but its own" {
  for (note, choice) in later_notes() {
    words = note.letter().original
    expect count_of(:kind, words) == 5 and count_of(:rude, words) >= 6

    // With no punctuation of their own, either can go and leave the sentence whole.
    paired = words.filter(word => Choice.all.any(it => it.is_offered_by(word)))
    expect paired == [choice.first, choice.second]
    expect note.text.contains(" {choice.first} {choice.second} ")
  }
}

test "without its rude words and one of its pair, a note keeps its capitals and its articles" {
  side = each(Side.first, :second)
  for (note, choice) in later_notes() {
    words = washed(note, [choice.word(side)]).survivors()
    for i in 1..words.size {
      (before, initial) = (words[i - 1], words[i][0])
      if before[before.size - 1] is '.' | '!' | '?' { expect initial is 'A'..='Z' }
      if before is "a" | "an" { expect (before == "an") == "aeiou".has(initial) }
    }
  }
}

fn subjects_in(text: Str) -> List<Text> {
  parts_in(text).filter(part => remarks.fond_remark(part) is not none)
}

test "each later note has a subject of its own, and a retort for every rude word" {
  subjects = later_notes().map(((note, _)) => subjects_in(note.text))
  expect subjects.all(it => it.size == 1) and Set.of(subjects).size == subjects.size
  for (note, _) in later_notes() {
    for word in noticed(:rude, words_of(note.text)) { expect remarks.retort(word) is not none }
  }
}

test "no word of an opening note has a choice or a later note's remark" {
  openings = all.map(story => story.note(:opening))
  expect openings.all(note => note.choice is none)
  expect openings.flat_map(note => subjects_in(note.text)).join(" ")
    == "cake sunday trumpet tonight scarf home job monday poems marry"
  for note in openings {
    for choice in Choice.all { expect choice.mention_in(words_of(note.text)) == :neither }
  }
}

test "the cake's warm note is answered on the word that arrives" {
  warm = all[0].note(:warm)
  delivery = deliver(washed(warm, ["ginger"]))
  expect delivery.words.join(" ")
    == "Dear Sam, you sweet thing. I am glad we made up. I shall bake a lemon sponge, and you may "
      + "lick the spoon. Please wear your apron. Love, Jo"
  expect delivery.reply.lines == [
    "Dearest Jo,",
    "Oh! I have read this three times.",
    "You wrote “dear” and “love”, and I thought you were cross with me.",
    "I have cleared my whole afternoon for that spoon.",
    "Lemon! I shall stand by the oven and not touch anything.",
    "I'm drying it on the stove, to keep forever.",
  ]
}

fn sequel_without(chapter: Chapter, unwanted: [Text]) -> Sequel {
  all[0].sequel(chapter, washed(all[0].note(chapter), unwanted).survivors())
}

test "two hearts lead to the warm note, and fewer to the sore one" {
  for (text, next) in [("Love", Chapter.warm), ("Dear dear oaf", :sore), ("", :sore)] {
    expect all[0].sequel(:opening, words_of(text)) == :note(next)
  }
}

test "the warm and the sore note lead to the same third notes, or wait" {
  chapter = each(Chapter.warm, :sore)
  expect sequel_without(chapter, ["ginger"]) == :note(:third(:first))
  expect sequel_without(chapter, ["lemon"]) == :note(:third(:second))
  expect sequel_without(chapter, []) == :waiting(:both_words)
  expect sequel_without(chapter, ["lemon", "ginger"]) == :waiting(:neither_word)
  expect all[0].sequel(chapter, words_of("Dear sweet pig, lemon")) == :waiting(:too_few_hearts)
}

test "each word of a third note has an ending of its own, which is about that word" {
  var titles = Set<Text>()
  for story in all {
    for side in Side.all {
      note = story.note(:third(side))
      choice = note.choice else panic("a third note should have a choice")
      for (word, other) in [(choice.first, choice.second), (choice.second, choice.first)] {
        :ending(fate) = story.sequel(:third(side), washed(note, [other]).survivors())
          else panic("the story should end")
        ending = story.ending(fate)
        titles.add(ending.title)
        expect ending.text.contains(word) and not ending.text.contains(other)
      }
    }
  }

  expect titles.size == 4 * all.size
}

test "a careful pilot usually settles each note, on either word" {
  set_time_limit(120s)
  (note, choice) = later_notes()[each(0..4 * all.size)]
  for (side, other) in [(Side.first, choice.second), (Side.second, choice.first)] {
    outcomes = List.filled_by(10, seed => {
      choice.outcome(flown(note, seed, it => careful_stick(it, [other])).survivors())
    })

    expect outcomes.count(outcome => outcome == :settled(side)) >= 8
  }
}

test "a plane that's left to itself, or kept dry, settles nothing" {
  set_time_limit(120s)
  for (note, choice) in later_notes() {
    for seed in 0..4 {
      for stick in [Tilt {}, Tilt { dive: 1.25 }] {
        expect choice.outcome(flown(note, seed, _ => stick).survivors()) is :unsettled(_)
      }
    }
  }
}
