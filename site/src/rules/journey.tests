// Whole flights of drawn notes, with drawn steering, against a plain model of SPEC.md and
// README.md.
import ./flight { Flight, Tilt }
import ./letter { written }
import ./note { Note }
import ./reply { deliver }
import ./sheet { Area, Spot }
import ./tone { Tone }
import ./weather { Rain, route_through }

// With so few, a note often repeats a word. Their tones are written out, and not looked up.
pub table Token | text: Str | tone: Tone {
  idiot         | "IDIOT!"  | :rude
  oaf           | "oaf"     | :rude
  dont          | "don’t"   | :rude
  love          | "Love,"   | :kind
  dear          | "(dear)"  | :kind
  joy           | "joy"     | :kind
  glove         | "glove"   | :plain
  zoe           | "Zoë"     | :plain
  me            | "I"       | :plain
}

table Gap     | text: Str {
  space       | " "
  spaces      | " \t "
  line        | "\n"
  unbreakable | "\u{a0}"
}

type Draft = List<(Token, Gap)> where 1 <= it.size <= 24

fn is_splashed(area: Area, spot: Spot) -> Bool {
  (x, y) = (spot.x.clamp(area.left, area.right), spot.y.clamp(area.top, area.bottom))
  F64(spot.x - x).hypot(F64(spot.y - y)) <= 6.0
}

// The tokens that fewer than five of the flight's drops came down on.
pub fn left_of(tokens: [Token], flight: Flight) -> List<Token> {
  var left = List<Token>()
  for i, token in tokens {
    area = flight.letter.words[i].area
    if flight.letter.marks.count(mark => is_splashed(area, mark)) < 5 { left.push(token) }
  }

  left
}

pub fn spelled(tokens: [Token]) -> List<Text> { tokens.map(token => Text(token.text)) }

pub fn hearts_for(tokens: [Token]) -> Int {
  (rude, kind) = (tokens.count(it => it.tone == :rude), tokens.count(it => it.tone == :kind))
  if rude > 0 {
    return if rude <= 2 and kind > rude { 1 } else { 0 }
  }

  if kind >= 5 { 3 } else if kind >= 1 { 2 } else { 0 }
}

test "what arrives is what the rain left, and it's answered as if that were all" (
  draft: Draft,
  rain: Rain,
  seed: u8,
  aims: [(u8, i8); 6],
) {
  tokens = draft.map(((token, _)) => token)
  text = draft.map(((token, gap)) => "{token.text}{gap.text}").join("")
  route = route_through([(:drizzle, 30.0), (rain, 30.0)], 0.05)
  var flight = Note { recipient: "Al", text, hour: :dusk, route }.flight(seed)

  // Each aim is at a word, or a little to one side of it.
  while not flight.has_arrived() {
    for (word, miss) in aims {
      center = flight.letter.words[Int(word) % tokens.size].area.center()
      flight.advance(1.5, Tilt.exposing(F64(center.x + miss), F64(center.y)))
    }
  }

  left = left_of(tokens, flight)
  delivery = deliver(flight.letter)
  expect delivery.words == spelled(left)
  expect delivery.reply.mood.hearts == hearts_for(left)
  expect delivery.reply == deliver(written(spelled(left).join(" "))).reply
}
