import random
import test_tabs { BrowserTab, becomes_true, css, wait }
import ./player {
  dry_paper, exposed, flat_color, open_game, open_on_a_phone, point_at_sheet, tallies,
  wait_to_arrive, water,
}

with test_tabs

test "nothing moves or gets wet until the flight starts" {
  tab = open_game()
  point_at_sheet(tab, 500, 532)
  wait(5s)
  expect exposed(tab) == "will · never"
  expect tallies(tab) == ["4 of 4", "5 of 5"] and water(tab) == ["0 drops", "0 drops"]
  expect flat_color(tab, 372, 404).r < 245 and flat_color(tab, 200, 685) == dry_paper
}

test "pointing at a rude word washes it out, and its wing takes the water" {
  tab = open_game()
  tab.click("Fly it")
  point_at_sheet(tab, 465, 308)
  wait(2s)
  expect exposed(tab) == "greedy,"

  // The first drizzle runs from 30 m to 90 m, with a drop every 2 m.
  wait(7s)
  expect tallies(tab) == ["3 of 4", "5 of 5"] and water(tab) == ["0 drops", "30 drops"]
  expect tab.texts(css(".water.right em")) == ["sagging"] and tab.count(css(".water.left em")) == 0
  expect tab.name_of(css("#flat-copy")).contains("cake, you thieving, wonderful")
}

test "a held key moves the ring, which stays put when the key is let go" {
  tab = open_game()
  tab.click("Fly it")
  wait(250ms)
  key = each("left", "a")
  tab.key_down(key)
  wait(750ms)
  tab.key_up(key)
  wait(1500ms)
  expect exposed(tab) == "friend."
}

test "the mouse steers from over the town too" {
  tab = open_game()
  tab.click("Fly it")
  sky = tab.bounding_box(css("#sky"))
  tab.point_at(css("#sky"), sky.width * 0.48, sky.height * 0.78)
  wait(2s)
  expect exposed(tab) == "flatmate,"
}

test "a pause stops the rain, and pointing meanwhile doesn't move the stick" {
  tab = open_game()
  tab.click("Fly it")
  point_at_sheet(tab, 465, 308)
  wait(4s)
  tab.press("escape")
  before = water(tab)
  point_at_sheet(tab, 200, 532)
  wait(3s)
  expect water(tab) == before and before != ["0 drops", "0 drops"]
  tab.click("Fly on")
  wait(5s)
  expect water(tab) == ["0 drops", "30 drops"]
}

test "leaving the tab pauses the game, and lets go of the keys" {
  tab = open_game()
  tab.click("Fly it")
  tab.key_down("left")
  tab.hide()
  tab.show()
  tab.click("Fly on")
  wait(2s)
  expect exposed(tab) == "will · never"
}

test "starting again gives a dry letter and a level plane" {
  tab = open_game()
  tab.click("Fly it")
  point_at_sheet(tab, 465, 308)
  wait(5s)
  tab.press("p")
  tab.click("Start again")
  wait(1s)
  expect tallies(tab) == ["4 of 4", "5 of 5"] and water(tab) == ["0 drops", "0 drops"]
  expect exposed(tab) == "will · never"
}

test "the forecast shows the showers, and where the plane is among them" {
  tab = open_game()
  tab.click("Fly it")
  wait(1s)
  expect tab.texts(css(".forecast p")) == ["Drizzle ahead"]

  // The route is 274 m, and its last shower runs from 194 m to 239 m.
  route = tab.bounding_box(css(".route"))
  shower = tab.bounding_box(css(".rain.shower"))
  expect tab.count(css(".rain.drizzle")) == 2
  expect ((shower.x - route.x) / route.width).is_near(194.0 / 274.0, 0.005)
  expect (shower.width / route.width).is_near(45.0 / 274.0, 0.005)

  wait(4s)
  expect tab.texts(css(".forecast p")) == ["Drizzle"]
  plane = tab.bounding_box(css(".route .plane"))
  expect ((plane.x + plane.width / 2.0 - route.x) / route.width).is_near(49.0 / 274.0, 0.01)
  tab.click("Pause")
  expect tab.is_visible("The rain can wait.")
}

test "the page stands up to random use" {
  set_time_limit(120s)
  open_game().run_random_steps(40)
}

test "up dips the nose, and down dips the tail" {
  (key, word) = each(("up", "you"), ("w", "you"), ("down", "and"), ("s", "and"))
  tab = open_game()
  tab.click("Fly it")
  wait(250ms)
  tab.key_down(key)
  wait(400ms)
  tab.key_up(key)
  wait(1500ms)
  expect exposed(tab).split_text(" · ").list().has(word)
}

fn write_to(tab: BrowserTab, name: Str) {
  tab.tap("Write your own")
  tab.paste("To", name)
  tab.type("Note", "You oaf")
  tab.tap("Fold it")
}

test "a note to twenty W's doesn't make a small phone scroll sideways" {
  set_time_limit(120s)
  tab = open_on_a_phone(320, 568)
  write_to(tab, "W".repeat(20))
  expect not tab.overflows_horizontally(css("html"))
  tab.tap("Fly it")
  expect not tab.overflows_horizontally(css("html"))
  wait_to_arrive(tab)
  expect not tab.overflows_horizontally(css("html"))
  wait(3s)
  expect tab.is_enabled("Try again") and not tab.overflows_horizontally(css("html"))
}

// Whether the name is all there, and nothing spills out of its box or is cut off.
fn has_room_for(tab: BrowserTab, name: Str, place: Str) -> Bool {
  tab.has_text(css(place), name) and not tab.overflows_horizontally(css("html, .cards, {place}"))
}

test "a name fits wherever it's shown, however wide its characters are" {
  set_time_limit(120s)
  (width, height) = each((320, 568), (390, 664), (568, 320))
  var rng = random.new(width)
  wide = ["W", "Щ", "Ǆ", "‱", "@"]
  name = List.filled_by(20, _ => Text(wide[rng.below(wide.size)])).join("")
  tab = open_on_a_phone(width, height)
  write_to(tab, name)
  expect has_room_for(tab, name, ".notice")
  tab.tap("Fly it")
  expect becomes_true(60s, () => tab.has_text(css(".forecast"), "Clear skies"))
  expect has_room_for(tab, name, ".forecast")
  wait_to_arrive(tab)
  expect has_room_for(tab, name, ".reading")
  wait(3s)
  expect has_room_for(tab, name, ".answer")
}
