import test_tabs { BrowserTab }
import ../luck { Luck }
import ../player { flat_color, open_game }
import ../twin { KnownRain, throw_note }

with test_tabs, Luck = KnownRain { number: 3 }

// Where there's ink along a row that's this far below a word's baseline, from the word's middle.
fn ink_along(tab: BrowserTab, area: Area, below: Int) -> List<Int> {
  List
    .filled_by((area.right - area.left) / 2, step => area.left + step * 2)
    .filter(x => flat_color(tab, x, area.top + layout.baseline + below).g < 170)
    .map(x => x - area.center().x)
}

test "a word in Hebrew isn't spelled backward on the sheet" {
  tab = open_game()
  area = throw_note(tab, "שלום").letter.words[0].area

  // Only the second of its four letters is this tall.
  tall = ink_along(tab, area, -23)
  expect not tall.is_empty() and tall.all(x => x > 0)
}
