import ./journey { Token, hearts_for }
import ./letter { words_of, written }

fn reply_for(text: Str) -> Reply { deliver(written(text)).reply }

test "rude words are quoted back, each with its retort" {
  reply = reply_for("You vain, lazy TURNIP!")
  expect reply.mood == :hurt
  expect reply.lines == [
    "Well. That stung.",
    "“Vain”? I showed this to my mirror, and we were both upset.",
    "“Turnip”? The turnip is a noble vegetable.",
    "I think I need a few days.",
  ]
}

test "an insult that's repeated is answered once" {
  expect reply_for("Oaf, oaf, oaf, oaf").lines
    == ["How dare you.", "“Oaf”? I shall remember that.", "I am closing this window."]
}

test "a kind letter gets an answer about its subject" {
  expect reply_for("Dear Sam, come on Sunday. Love, Jo").lines == [
    "It's a bit smudged, but I think I follow.",
    "You wrote “dear” and “love”, and I thought you were cross with me.",
    "Sunday it is. I'll bring the eggs.",
    "Come round when the rain stops.",
  ]
}

test "a letter with no feeling in it is puzzling" {
  expect reply_for("the").lines[1] == "I can make out 1 word, and I am none the wiser."
  expect reply_for("").lines[1] == "It is a wet piece of paper, with nothing on it at all."
}

test "a word that's washed out might as well not have been written" {
  var letter = written("I will never marry you")
  for _ in 0..5 { letter.catch_drop(letter.words[2].area.center()) }
  expect deliver(letter).reply == reply_for("I will marry you")
  expect deliver(letter).reply != reply_for("I will never marry you")
}

test "any words at all get a reply" (words: List<Text>) { expect reply_to(words).lines.size >= 3 }

test "an insult is noticed even if there's no space after it" {
  reply = reply_for("Dear sweet, kind, lovely friend, you stupid,ugly idiot—I hate...you")
  expect reply.mood == :furious
  expect reply.lines[1..3]
    == ["“Stupid”? It is the only face I have.", "“Hate”? I shall remember that."]
}

table Joint | text: Str {
  comma     | ","
  stop      | "."
  dots      | "..."
  ellipsis  | "…"
  shout     | "?!"
  hyphen    | "-"
  dash      | "—"
  slash     | "/"
  bracket   | ")("
  quote     | ",'"
  star      | "*"
  underline | "_"
  heart     | "❤️"
}

// A word, how it ends, and whether a space follows.
type Scrawl = List<(Token, Joint, Bool)> where 1 <= it.size <= 12

test "the hearts and the reply are the same with or without spaces after the punctuation" (
  scrawl: Scrawl,
) {
  tokens = scrawl.map(((token, _, _)) => token)
  spaced = scrawl.map(((token, joint, _)) => "{token.text}{joint.text}")
  cramped = scrawl.map(((token, joint, has_space)) => {
    "{token.text}{joint.text}{if has_space { " " } else { "" }}"
  })

  reply = reply_to(words_of(cramped.join("")))
  expect reply.mood.hearts == hearts_for(tokens)
  expect (reply.mood is :furious | :hurt | :wary) == tokens.any(token => token.tone == :rude)

  // A puzzled reply says how many words there are on the sheet.
  if reply.mood != :puzzled { expect reply == reply_to(spaced) }
}

test "a subject is noticed wherever it's joined on" {
  expect reply_for(each("Sorry,cake", "cake/sorry", "é,sorry.The-cake")).lines[1..3] == [
    "You wrote “sorry”, and I thought you were cross with me.",
    "I am sorry about the cake. It was, for what it's worth, magnificent.",
  ]
}
