import test_tabs { BrowserTab, css, wait }
import ../luck { Luck }
import ../player { open_game }
import ../rules/pilot { rude_words }
import ../storyteller { begin_with, cake }
import ../twin { KnownRain, throw, wash }

with test_tabs, Luck = KnownRain { number: 3 }

test "the forecast shows the showers, and where the plane is among them" {
  tab = open_game()
  tab.click("Fly it")
  wait(1s)
  expect tab.texts(css(".forecast p")) == ["Drizzle ahead"]

  // The route is 274 m, and its last shower runs from 194 m to 239 m.
  route = tab.bounding_box(css(".route"))
  shower = tab.bounding_box(css(".rain.shower"))
  expect tab.count(css(".rain.drizzle")) == 2
  expect ((shower.x - route.x) / route.width).is_near(194.0 / 274.0, 0.005)
  expect (shower.width / route.width).is_near(45.0 / 274.0, 0.005)

  wait(4s)
  expect tab.texts(css(".forecast p")) == ["Drizzle"]
  plane = tab.bounding_box(css(".route .plane"))
  expect ((plane.x + plane.width / 2.0 - route.x) / route.width).is_near(49.0 / 274.0, 0.01)
  tab.click("Pause")
  expect tab.is_visible("The rain can wait.")
}

test "the forecast names each shower, warns of a downpour, and says when the last is past" {
  set_time_limit(120s)
  tab = open_game()
  tab.click("The scarf, 0 of 3 hearts")
  tab.click("Fly it")
  var said = List<Text>()
  while tab.texts(css(".forecast p")) is [outlook] {
    if said.last() != outlook { said.push(outlook) }
    wait(500ms)
  }

  expect said == [
    "Shower ahead",
    "Shower",
    "Downpour ahead! Dip the nose to shelter, or risk it.",
    "Downpour! Dip the nose to shelter, or risk it.",
    "Drizzle ahead",
    "Drizzle",
    "Shower ahead",
    "Shower",
    "Clear skies to Nell's window",
  ]
}

// What the forecast says after the weather.
fn advice(tab: BrowserTab) -> Text { tab.texts(css(".forecast p"))[0].cut_text(". ").1 else "" }

test "the forecast only says that the job is done while just one of the pair is left" {
  set_time_limit(120s)
  tab = open_game()
  begin_with(tab, [(:opening, :keep_both)])
  var twin = throw(tab, cake(:warm))
  wash(tab, edit twin, rude_words(cake(:warm)))
  expect advice(tab) == "You still have to wash out “lemon” or “ginger”."
  wash(tab, edit twin, ["ginger"])
  expect advice(tab) == "Nothing rude is left, so dip the nose to keep the rest dry."
  wash(tab, edit twin, ["lemon"])
  expect advice(tab) == "Both “lemon” and “ginger” have gone, so this will settle nothing."
}
