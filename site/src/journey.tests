// Whole flights of drawn notes on the page, with drawn steering.
import random
import test_tabs { BrowserTab, css }
import ./luck { Luck }
import ./player { flat_scale, open_game, read_out, reply }
import ./rules/journey { Token, hearts_for, left_of, spelled }
import ./rules/letter { written }
import ./rules/reply as replies { deliver }
import ./rules/sheet { Area, Spot }
import ./twin { KnownRain, Move, fly, nose_down, throw_note }
import ./voice { Listener, Voice }

with test_tabs, Luck = KnownRain { number: 3 }, Voice = Listener {}

// For points along three rows near the start of a word, how much darker each is than the paper on
// both sides of it.
fn contrasts(tab: BrowserTab, area: Area) -> List<Int> {
  scale = flat_scale(tab)
  [16, 21, 26].flat_map(down => {
    greens = List.filled_by(min(area.right - area.left, 40) / 2 + 4, step => {
      (x, y) = (area.left - 4 + step * 2, area.top + down)
      tab.color_at(css("#flat-copy"), F64(x) * scale, F64(y) * scale).g
    })

    List.filled_by(greens.size - 4, i => min(greens[i], greens[i + 4]) - greens[i + 2])
  })
}

// Whether most of the strokes that the dry word had still stand out. The rims of its drops can look
// like strokes too, but they aren't in the same places.
fn is_readable(dry: [Int], wet: [Int]) -> Bool {
  var strokes = 0, showing = 0
  for i, contrast in dry {
    if contrast < 80 { continue }
    strokes += 1
    if wet[i] >= 20 { showing += 1 }
  }

  expect strokes >= 3
  showing * 2 > strokes
}

// A flight in Chromium takes seconds, so this draws a few. rules/journey.tests draws hundreds.
test "the window gets the words that are left on the flat copy" {
  set_time_limit(240s)
  var rng = random.new(each(0..4))
  tokens = List.filled_by(5 + rng.below(10), _ => Token.all[rng.below(Token.all.size)])
  tab = open_game()
  tab.resize(1000, 640, pixel_ratio: 2.0)
  tab.click("Sound")
  var twin = throw_note(tab, spelled(tokens).join(" "))
  fly(tab, edit twin, nose_down(4))
  dry = twin.letter.words.map(word => contrasts(tab, word.area))

  // Words are held in the rain until they're just washed out, or just short of it.
  for turn in 0..6 {
    (position, drops) = (rng.below(tokens.size), 4 + turn % 2)
    Spot { x, y } = twin.letter.words[position].area.center()
    while twin.letter.words[position].drops < drops and not twin.has_arrived() {
      fly(tab, edit twin, Move { x, y, frames: 1 })
    }
  }

  while not twin.has_arrived() { fly(tab, edit twin, nose_down(4)) }
  left = left_of(tokens, twin)
  text = spelled(left).join(" ")
  expect left.size < tokens.size

  var readable = List<Token>()
  for i, word in twin.letter.words {
    if is_readable(dry[i], contrasts(tab, word.area)) { readable.push(tokens[i]) }
  }

  expect readable == left
  expect tab.name_of(css("#flat-copy")) == "The letter, unfolded. It reads: {text}".trim()
  tab.click("Skip to the reply")
  expect read_out(tab) == text and Voice.said == [text]
  expect reply(tab) == deliver(written(text)).reply.lines
  expect tab.name_of(css(".verdict .hearts")) == "{hearts_for(left)} of 3 hearts"
}
