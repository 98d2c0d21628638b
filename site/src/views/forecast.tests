import test_tabs { BrowserTab, css }
import ../luck { Luck }
import ../player { open_game }
import ../rules/pilot { rude_words }
import ../storyteller { begin_with, cake }
import ../twin { KnownRain, throw, wash }

with test_tabs, Luck = KnownRain { number: 3 }

// What the forecast says after the weather.
fn advice(tab: BrowserTab) -> Text { tab.texts(css(".forecast p"))[0].cut_text(". ").1 else "" }

test "the forecast only says that the job is done while just one of the pair is left" {
  set_time_limit(120s)
  tab = open_game()
  begin_with(tab, [(:opening, :keep_both)])
  var twin = throw(tab, cake(:warm))
  wash(tab, edit twin, rude_words(cake(:warm)))
  expect advice(tab) == "You still have to wash out “lemon” or “ginger”."
  wash(tab, edit twin, ["ginger"])
  expect advice(tab) == "Nothing rude is left, so dip the nose to keep the rest dry."
  wash(tab, edit twin, ["lemon"])
  expect advice(tab) == "Both “lemon” and “ginger” have gone, so this will settle nothing."
}
