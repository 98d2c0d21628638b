// The notes that open the stories. stories.tests has the later ones.
import codec
import random
import sha256
import ./flight { Flight, Tilt }
import ./letter { words_of }
import ./mood { kind_enough }
import ./note { Note }
import ./pilot { careful_stick, flown }
import ./reply { Reply, deliver, reply_for }
import ./stories
import ./tone { Tone, noticed, tone_of }

const openings: List<Note> = stories.all.map(story => story.note(:opening))

fn polite(note: Note) -> Text {
  note.flight(0).letter.original.filter(word => tone_of(word) != :rude).join(" ")
}

test "each note reads well without its rude words" {
  expect openings.map(note => polite(note)) == [
    "Dear Sam, you ate my cake, you wonderful friend. I will forgive you. Bring your face round "
      + "on Sunday, and I shall bake you another. Love, your hungry flatmate, Jo",
    "Mr Pike, your trumpet is the sweetest sound on our street. Please play it tonight. You are a "
      + "gifted man and I am glad to live next door. Thanks, Flat 4",
    "Nell, you darling, keep my scarf. It looks lovely on you. I am proud to be your sister, and I "
      + "miss your laugh. Come home soon. Hugs, Bea",
    "Ms Vane, you are a brilliant boss, and I enjoy this job. I admire your ideas. Do expect me on "
      + "Monday, happy as ever. Warmly, Desk Nine",
    "Robin, you gorgeous thing. I loved our walks. Your poems bring me joy. You asked a question, "
      + "and I will marry you. Kisses, Ash",
  ]
}

test "being forgiven takes every one of a note's kind words" {
  for note in openings {
    expect note.flight(0).letter.original.count(word => tone_of(word) == :kind) == kind_enough
  }
}

fn noticed_in_each(tone: Tone) -> List<Text> {
  openings.map(note => noticed(tone, words_of(note.text)).join(" "))
}

test "each note has just the rude and kind words that it was written with" {
  expect noticed_in_each(:rude) == [
    "greedy thieving never stupid",
    "ghastly hardly don't pompous tuneless not",
    "spoiled selfish wretched horribly not never smug",
    "petty clueless cannot miserable rarely idiotic not rot",
    "vain cowardly turnip never dreadful no ridiculous not idiot",
  ]
  expect noticed_in_each(:kind) == [
    "dear wonderful friend forgive love",
    "sweetest please gifted glad thanks",
    "darling lovely proud miss hugs",
    "brilliant enjoy admire happy warmly",
    "gorgeous loved joy marry kisses",
  ]
}

// The lines of a reply to a signed note, without its greeting, its opening and its farewell.
fn remarks_on(text: Str) -> List<Text> {
  lines = reply_for(text).lines
  lines[2..lines.size - 1]
}

test "each note has a reply of its own, both dry and washed clean" {
  expect openings.flat_map(note => remarks_on(note.text)) == [
    "“Greedy”? It was one slice. It was a large slice, but it was one.",
    "“Stupid”? It is the only face I have.",
    "“Ghastly”? I have been practicing for nine years.",
    "“Not”? Such a small word, and it spoils the whole sentence.",
    "“Spoiled”? I wore your old shoes until I was twelve.",
    "“Smug”? It is hard to help it, when one is always right.",
    "“Petty”? I have filed this under P.",
    "“Rot”? I shall do no such thing.",
    "“Vain”? I showed this to my mirror, and we were both upset.",
    "“Idiot”? This from someone who posts letters out of a window.",
  ]
  expect openings.flat_map(note => remarks_on(polite(note))) == [
    "You wrote “dear” and “love”, and I thought you were cross with me.",
    "I am sorry about the cake. It was, for what it's worth, magnificent.",
    "Sunday it is. I'll bring the eggs.",
    "You wrote “sweetest” and “thanks”, and I thought you were cross with me.",
    "Nobody has ever said that about my trumpet.",
    "Leave your window open tonight. I know a slow one.",
    "You wrote “darling” and “hugs”, and I thought you were cross with me.",
    "I only took the scarf because it smells of home.",
    "I'll be on the first train.",
    "You wrote “brilliant” and “warmly”, and I thought you were cross with me.",
    "You are the only one here who waters the fern.",
    "On Monday you shall have the desk by the window.",
    "You wrote “gorgeous” and “kisses”, and I thought you were cross with me.",
    "I have forty more poems, and you shall hear them all.",
    "You will? You WILL! I have just told the whole street.",
  ]
}

fn hearts_won(note: Note, seed: Int, pilot: fn(Flight) -> Tilt) -> Int {
  deliver(flown(note, seed, pilot)).reply.mood.hearts
}

test "a careful pilot is usually forgiven" {
  for note in openings {
    hearts = List.filled_by(10, seed => hearts_won(note, seed, it => careful_stick(it)))
    expect hearts.count(won => won == 3) >= 6
  }
}

test "a plane that's left to itself, or kept dry, wins nothing" {
  for note in openings {
    for seed in 0..4 {
      expect hearts_won(note, seed, _ => Tilt {}) == 0
      expect hearts_won(note, seed, _ => Tilt { dive: 1.25 }) == 0
    }
  }
}

// Every word alone, every word beside a kind one, and drawn parts of the note. Half of those have
// no rude word, which would seldom happen by chance.
fn abridgments(note: Note) -> List<Text> {
  var rng = random.new(1)
  drawn = List.filled_by(300, turn => {
    var kept = List<Text>()
    for word in words_of(if turn % 2 == 0 { polite(note) } else { note.text }) {
      if rng.below(10) <= turn / 30 { kept.push(word) }
    }

    kept.join(" ")
  })

  words_of(note.text).flat_map(word => [word, "love {word}"]) + drawn
}

// The reply below its greeting, which has to be there just if the text ends with this name.
fn reply_below_greeting(text: Str, name: Str) -> Reply {
  reply = reply_for(text)
  if not text.ends_with(name) { return reply }
  expect reply.lines[0] == ["", "", "Dear ", "Dearest "][reply.mood.hearts] + "{name},"
  Reply { ..reply, lines: reply.lines[1..] }
}

// The digests were taken before there were stories, or greetings.
test "below any greeting, whatever arrives of an opening note gets the reply that it always has" {
  digests = ["Jo", "Flat 4", "Bea", "Desk Nine", "Ash"].map(name => {
    note =
      openings.first_where(it => it.text.ends_with(name)) else panic("a note should have the name")
    replies = abridgments(note).map(text => reply_below_greeting(text, name))
    transcript = replies.map(it => "{it.mood.verdict}: {it.lines.join(" / ")}").join("\n")
    Text(codec.hex(sha256.sha256(transcript)).first_bytes(12))
  })

  expect digests == ["f447a7453203", "d1a0dd7f01c6", "f0af1f028541", "84dbc3c34045", "cfae38bd8ab8"]
}
