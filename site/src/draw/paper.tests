import random
import test_tabs { BrowserTab, wait }
import ../luck { Luck }
import ../player { flat_color, open_game }
import ../twin { KnownRain, throw_note }

with test_tabs, Luck = KnownRain { number: 3 }

// A stroke is a few units wide, which would otherwise be hardly a pixel.
fn open_sharply() -> BrowserTab {
  tab = open_game()
  tab.resize(1000, 640, pixel_ratio: 2.0)
  wait(250ms)
  tab
}

// Where there's ink along a row that's this far below a word's baseline, from the word's middle.
fn ink_along(tab: BrowserTab, area: Area, below: Int) -> List<Int> {
  List
    .filled_by((area.right - area.left) / 2, step => area.left + step * 2)
    .filter(x => flat_color(tab, x, area.top + layout.baseline + below).g < 170)
    .map(x => x - area.center().x)
}

test "a word in Hebrew isn't spelled backward on the sheet" {
  tab = open_sharply()
  area = throw_note(tab, "לאמא").letter.words[0].area

  // Only the first of its four letters is this tall.
  tall = ink_along(tab, area, -23)
  expect not tall.is_empty() and tall.all(x => x > 0)
}

test "each letter of a word that's read from the right is where its reader expects it" {
  set_time_limit(120s)

  // Only the marked letter goes below the line. It takes each of a word's four places in turn.
  var rng = random.new(each(0..2))
  (letters, marked) = (["א", "ב", "ה", "מ", "ס", "ת"], "ק")
  words = List.filled_by(4, place => {
    List.filled_by(4, i => Text(if i == place { marked } else { letters[rng.below(6)] })).join("")
  })

  tab = open_sharply()
  tails = throw_note(tab, words.join(" ")).letter.words.map(word => {
    ink_along(tab, word.area, 4).first() else panic("the marked letter should show")
  })

  for place in 1..4 { expect tails[place] < tails[place - 1] - 8 }
}
