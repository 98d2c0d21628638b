import random
import test_tabs { BrowserTab, wait }
import ../luck { Luck }
import ../player { flat_color, open_game }
import ../storyteller { begin_with, cake }
import ../twin { KnownRain, throw_note, wet_word }

with test_tabs, Luck = KnownRain { number: 3 }

// A stroke is a few units wide, which would otherwise be hardly a pixel.
fn open_sharply() -> BrowserTab {
  tab = open_game()
  tab.resize(1000, 640, pixel_ratio: 2.0)
  wait(250ms)
  tab
}

test "denials, swearing and words with endings are in the ink of their tone" {
  set_time_limit(120s)
  tab = open_sharply()
  hues = throw_note(tab, "isn't crap oaf's,friends darlings rates").letter.words.map(word => {
    row = List.filled_by(10, step => flat_color(tab, word.area.left + step * 2, word.area.top + 22))
    darkest = row.min_by(color => color.r + color.g + color.b) else panic("the row isn't empty")
    if darkest.r > darkest.g { "red" } else if darkest.g > darkest.b { "green" } else { "blue" }
  })

  expect hues == ["red", "red", "red", "green", "blue"]
}

// Whether there's a violet line just outside each of a word's four sides.
fn is_boxed(tab: BrowserTab, area: Area) -> Bool {
  Spot { x, y } = area.center()
  [(area.left - 4, y), (area.right + 4, y), (x, area.top - 4), (x, area.bottom + 5)].all(
    ((a, b)) => {
      color = flat_color(tab, a, b)
      color.b > color.r and color.r > color.g + 30
    }
  )
}

test "a note's pair is boxed in violet, but not in a note of one's own" {
  set_time_limit(120s)
  tab = open_sharply()
  begin_with(tab, [(:opening, :keep_both)])
  words = cake(:warm).letter().words
  wait(250ms)
  expect words.filter(word => is_boxed(tab, word.area)).map(word => word.text)
    == ["lemon", "ginger"]

  _ = throw_note(tab, cake(:warm).text)
  wait(250ms)
  expect not words.any(word => is_boxed(tab, word.area))
}

// Where there's ink along a row that's this far below a word's baseline, from the word's middle.
fn ink_along(tab: BrowserTab, area: Area, below: Int) -> List<Int> {
  List
    .filled_by((area.right - area.left) / 2, step => area.left + step * 2)
    .filter(x => flat_color(tab, x, area.top + layout.baseline + below).g < 170)
    .map(x => x - area.center().x)
}

test "a word in Hebrew isn't spelled backward on the sheet" {
  tab = open_sharply()
  area = throw_note(tab, "לאמא").letter.words[0].area

  // Only the first of its four letters is this tall.
  tall = ink_along(tab, area, -23)
  expect not tall.is_empty() and tall.all(x => x > 0)
}

test "each letter of a word that's read from the right is where its reader expects it" {
  set_time_limit(120s)

  // Only the marked letter goes below the line. It takes each of a word's four places in turn.
  var rng = random.new(each(0..2))
  (letters, marked) = (["א", "ב", "ה", "מ", "ס", "ת"], "ק")
  words = List.filled_by(4, place => {
    List.filled_by(4, i => Text(if i == place { marked } else { letters[rng.below(6)] })).join("")
  })

  tab = open_sharply()
  tails = throw_note(tab, words.join(" ")).letter.words.map(word => {
    ink_along(tab, word.area, 4).first() else panic("the marked letter should show")
  })

  for place in 1..4 { expect tails[place] < tails[place - 1] - 8 }
}

// While this is held in the rain, no mark comes near the word's end.
fn start_of(area: Area) -> Spot { Spot { x: area.left + 30, y: area.center().y } }

// How much darker than the paper each point is, along a row through the last part of a word.
fn ink_at_the_end(tab: BrowserTab, area: Area) -> List<Int> {
  List.filled_by(40, step => 245 - flat_color(tab, area.right - 80 + step, area.top + 22).g)
}

test "a word in Russian leaves a smear when it's washed out" {
  set_time_limit(120s)
  tab = open_game()
  var twin = throw_note(tab, "Достопримечательность")
  area = twin.letter.words[0].area
  wet_word(tab, edit twin, 0, start_of(area), 5)
  expect ink_at_the_end(tab, area).any(ink => ink >= 10)
}

test "ink spreads as it gets wet, and is left as a smear, whatever the alphabet" {
  set_time_limit(240s)
  tab = open_sharply()
  var twin = throw_note(tab, "understanding Здравствуйте ευχαριστούμε ולכשתתעוררו")
  for position in 0..4 {
    area = twin.letter.words[position].area
    dry = ink_at_the_end(tab, area)
    wet_word(tab, edit twin, position, start_of(area), 3)
    expect twin.letter.words[position].is_legible()
    wet = ink_at_the_end(tab, area)
    wet_word(tab, edit twin, position, start_of(area), 5)
    washed = ink_at_the_end(tab, area)

    spread = [dry, wet, washed].map(row => row.count(ink => ink >= 10))
    expect spread[0] < spread[1] and spread[0] < spread[2]
    expect wet.any(ink => ink >= 80) and washed.all(ink => ink < 60)
  }
}
