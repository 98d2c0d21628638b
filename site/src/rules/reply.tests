import ./journey { Token, hearts_for }
import ./letter { wash_out, words_of, written }
import ./pilot { washed }
import ./signature { signed_notes }
import ./stories
import ./tone { count_of, known_words, tone_of }

pub fn reply_for(text: Str) -> Reply { deliver(written(text)).reply }

test "rude words are quoted back, each with its retort" {
  reply = reply_for("You vain, lazy TURNIP!")
  expect reply.mood == :hurt
  expect reply.lines == [
    "Well. That stung.",
    "“Vain”? I showed this to my mirror, and we were both upset.",
    "“Turnip”? The turnip is a noble vegetable.",
    "I think I need a few days.",
  ]
}

test "an insult that's repeated is answered once" {
  expect reply_for("Oaf, oaf, oaf, oaf").lines
    == ["How dare you.", "“Oaf”? I shall remember that.", "I am closing this window."]
}

test "a kind letter gets an answer about its subject" {
  expect reply_for("Dear Sam, come on Sunday. Love, Jo").lines == [
    "Dear Jo,",
    "It's a bit smudged, but I think I follow.",
    "You wrote “dear” and “love”, and I thought you were cross with me.",
    "Sunday it is. I'll bring the eggs.",
    "Come round when the rain stops.",
  ]
}

test "a letter with no feeling in it is puzzling" {
  expect reply_for("the").lines[1] == "I can make out 1 word, and I am none the wiser."
  expect reply_for("").lines[1] == "It is a wet piece of paper, with nothing on it at all."
}

test "a word that's washed out might as well not have been written" {
  letter = wash_out("I will never marry you", ["never"])
  expect deliver(letter).reply == reply_for("I will marry you")
  expect deliver(letter).reply != reply_for("I will never marry you")
}

test "any words at all get a reply" (words: List<Text>) { expect reply_to(words).lines.size >= 3 }

test "an insult is noticed even if there's no space after it" {
  reply = reply_for("Dear sweet, kind, lovely friend, you stupid,ugly idiot—I hate...you")
  expect reply.mood == :furious
  expect reply.lines[1..3]
    == ["“Stupid”? It is the only face I have.", "“Hate”? I shall remember that."]
}

table Joint | text: Str {
  comma     | ","
  stop      | "."
  dots      | "..."
  ellipsis  | "…"
  shout     | "?!"
  hyphen    | "-"
  dash      | "—"
  slash     | "/"
  bracket   | ")("
  quote     | ",'"
  star      | "*"
  underline | "_"
  heart     | "❤️"
}

// A word, how it ends, and whether a space follows.
type Scrawl = List<(Token, Joint, Bool)> where 1 <= it.size <= 12

test "the hearts and the reply are the same with or without spaces after the punctuation" (
  scrawl: Scrawl,
) {
  tokens = scrawl.map(((token, _, _)) => token)
  spaced = scrawl.map(((token, joint, _)) => "{token.text}{joint.text}")
  cramped = scrawl.map(((token, joint, has_space)) => {
    "{token.text}{joint.text}{if has_space { " " } else { "" }}"
  })

  reply = reply_to(words_of(cramped.join("")))
  expect reply.mood.hearts == hearts_for(tokens)
  expect (reply.mood is :furious | :hurt | :wary) == tokens.any(token => token.tone == :rude)

  // A puzzled reply says how many words there are on the sheet.
  if reply.mood != :puzzled { expect reply == reply_to(spaced) }
}

test "a subject is noticed wherever it's joined on" {
  expect reply_for(each("Sorry,cake", "cake/sorry", "é,sorry.The-cake")).lines[1..3] == [
    "You wrote “sorry”, and I thought you were cross with me.",
    "I am sorry about the cake. It was, for what it's worth, magnificent.",
  ]
}

// How many rude words there are, and how many kind ones.
fn counts_in(text: Str) -> (Int, Int) {
  (count_of(:rude, words_of(text)), count_of(:kind, words_of(text)))
}

test "a denial and an insult in the plural earn no heart until they're washed out" {
  text = "This isn't love, you idiots"
  reply = reply_for(text)
  expect reply.mood == :hurt and reply.mood.hearts == 0
  expect reply.lines[1..3] == [
    "“Isn't”? I shall remember that.",
    "“Idiots”? This from someone who posts letters out of a window.",
  ]

  washed = deliver(wash_out(text, ["isn't", "idiots"]))
  expect washed.words.join(" ") == "This love, you" and washed.reply.mood.hearts == 2
}

test "five kindnesses that are each denied make the recipient furious" {
  text = "You aren't kind, you aren't funny, you aren't clever, you aren't nice, "
    + "you aren't my friend"
  expect counts_in(text) == (5, 5) and reply_for(text).mood == :furious
  expect deliver(wash_out(text, ["aren't"])).reply.mood.hearts == 3
}

test "a refusal to marry isn't taken for a yes" {
  (denial, quoted) = each(
    ("wouldn't", "Wouldn't"),
    ("wouldn’t", "Wouldn't"),
    ("WOULDNT", "Wouldnt"),
    ("én't", "Én't"),
  )
  reply = reply_for("I {denial} marry you")
  expect reply.mood == :hurt
  expect reply.lines
    == ["Well. That stung.", "“{quoted}”? I shall remember that.", "I think I need a few days."]
}

test "kind words in the plural count once each, and are quoted with their endings" {
  reply = reply_for("My friends, my darlings")
  expect reply.mood.hearts == 2
  expect reply.lines[1]
    == "You wrote “friends” and “darlings”, and I thought you were cross with me."

  listed = "Thanks, hugs, love, dear"
  expect counts_in(listed) == (0, 4) and reply_for(listed).mood.hearts == 2
}

test "swearing costs a heart" {
  expect reply_for("Dear sweet friend, you bastard").mood.hearts == 1
}

test "a word that only looks like a rude or a kind one is plain" {
  text = "He'll want rates, gloves and knots"
  expect counts_in(text) == (0, 0) and reply_for(text).mood == :puzzled
}

test "words that are joined each have their own ending" {
  text = "oaf's,friends"
  expect written(text).words.size == 1 and tone_of(text) == :rude
  expect counts_in(text) == (1, 1) and reply_for(text).mood == :hurt
}

test "a rude word is quoted with its ending, and gets the retort that it has without one" {
  ending = each("s", "'s")
  for word in known_words(:rude) {
    expect reply_to([word + ending]).lines[1] == reply_to([word]).lines[1].replace("”", "{ending}”")
  }
}

// These take from one to four bytes, and some have no capital.
table Initial | small: Str  | capital: Str {
  latin       | "q"         | "Q"
  accented    | "é"         | "É"
  combining   | "e\u{301}"  | "E\u{301}"
  cyrillic    | "ж"         | "Ж"
  hebrew      | "א"         | "א"
  chinese     | "不"        | "不"
  deseret     | "\u{10428}" | "\u{10400}"
}

test "any word that ends in n't hurts, and is quoted whole" (first: Initial, rest: List<Initial>) {
  tail = rest.map(it => it.small).join("") + "n't"
  reply = reply_to(["love", first.small + tail])
  expect reply.mood == :hurt
  expect reply.lines[1] == "“{first.capital}{tail}”? I shall remember that."
}

// The hearts, and the first two lines.
fn start_of(reply: Reply) -> (Int, Text) { (reply.mood.hearts, reply.lines[..2].join(" / ")) }

test "the greeting is as warm as the reply" {
  (cake, trumpet) = (stories.all[0].note(:opening), stories.all[1].note(:opening))
  expect start_of(deliver(washed(cake)).reply)
    == (3, "Dearest Jo, / Oh! I have read this three times.")
  expect start_of(deliver(washed(trumpet, ["gifted"])).reply)
    == (2, "Dear Flat 4, / It's a bit smudged, but I think I follow.")
  expect start_of(deliver(wash_out(cake.text, ["greedy,", "thieving,", "never"])).reply)
    == (1, "Jo, / I nearly smiled at this. Nearly.")
  expect start_of(reply_for(cake.text)) == (0, "Jo, / How dare you.")
  expect start_of(reply_for("Oaf. Jo")) == (0, "Jo, / Well. That stung.")
}

test "each story's note is greeted by the name that it's signed with" {
  for (note, name) in signed_notes() {
    expect deliver(washed(note)).reply.lines[0] == "Dearest {name},"
    expect reply_for(note.text).lines[0] == "{name},"
  }
}

test "a signature that's washed out, or half of one, takes just the greeting with it" {
  for (note, name) in signed_notes() {
    signed = deliver(washed(note)).reply
    for lost in [name] + words_of(name) {
      unsigned = deliver(washed(note, words_of(lost))).reply
      expect unsigned == Reply { ..signed, lines: signed.lines[1..] }
    }
  }
}

test "a name that the rain leaves at the end is greeted as if it had been written there" {
  reply = deliver(wash_out("Sorry, Jo. Love, Kim", ["Love,", "Kim"])).reply
  expect reply == reply_for("Sorry, Jo.") and reply.lines[0] == "Dear Jo,"
}
