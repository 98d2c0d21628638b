// The page as a whole: under random use, and laid out on a phone.
import random
import test_tabs { BrowserTab, becomes_true, css, wait }
import ./luck { Luck }
import ./player { is_inside, open_game, open_on_a_phone, screen_of, wait_to_arrive }
import ./storyteller { begin_with, cake }
import ./twin { KnownRain, fly_and_wash }

with test_tabs

test "the page stands up to random use" {
  set_time_limit(120s)
  open_game().run_random_steps(40)
}

test "both pictures and the tallies fit on a phone, whichever way up it is" {
  (width, height) = each((375, 667), (844, 390))
  tab = open_on_a_phone(width, height)
  tab.tap("Fly it")
  expect not tab.overflows_horizontally(css("html"))
  (sky, flat) = (tab.bounding_box(css("#sky")), tab.bounding_box(css("#flat-copy")))
  expect not sky.overlaps(flat) and flat.width > 300.0
  for box in [sky, flat, tab.bounding_box(css(".tallies"))] {
    expect box.y >= 0.0 and box.y + box.height <= F64(height)
  }
}

fn fits_a_small_phone(tab: BrowserTab, target: Str) -> Bool {
  not tab.overflows_horizontally(css("html")) and is_inside(tab, target, screen_of(320, 568))
}

test "a new note's card, its reply and an ending each fit a small phone"
    with Luck = KnownRain { number: 3 } {
  set_time_limit(240s)
  tab = open_on_a_phone(320, 568)
  tab.set_reduced_motion(true)
  begin_with(tab, [(:opening, :keep_both)])
  expect fits_a_small_phone(tab, css(".notice"))
  fly_and_wash(tab, cake(:warm), ["lemon"])
  expect fits_a_small_phone(tab, css(".answer"))
  tab.tap("Write back")
  expect fits_a_small_phone(tab, css(".notice"))
  fly_and_wash(tab, cake(:third(:second)), ["padlock"])
  expect fits_a_small_phone(tab, css(".answer")) and fits_a_small_phone(tab, css(".ending"))
}

fn write_to(tab: BrowserTab, name: Str) {
  tab.tap("Write your own")
  tab.paste("To", name)
  tab.type("Note", "You oaf")
  tab.tap("Fold it")
}

test "a note to twenty W's doesn't make a small phone scroll sideways" {
  set_time_limit(120s)
  tab = open_on_a_phone(320, 568)
  write_to(tab, "W".repeat(20))
  expect not tab.overflows_horizontally(css("html"))
  tab.tap("Fly it")
  expect not tab.overflows_horizontally(css("html"))
  wait_to_arrive(tab)
  expect not tab.overflows_horizontally(css("html"))
  wait(3s)
  expect tab.is_enabled("Try again") and not tab.overflows_horizontally(css("html"))
}

// Whether the name is all there, and nothing spills out of its box or is cut off.
fn has_room_for(tab: BrowserTab, name: Str, place: Str) -> Bool {
  tab.has_text(css(place), name) and not tab.overflows_horizontally(css("html, .cards, {place}"))
}

test "a name fits wherever it's shown, however wide its characters are" {
  set_time_limit(120s)
  (width, height) = each((320, 568), (390, 664), (568, 320))
  var rng = random.new(width)
  wide = ["W", "Щ", "Ǆ", "‱", "@"]
  name = List.filled_by(20, _ => Text(wide[rng.below(wide.size)])).join("")
  tab = open_on_a_phone(width, height)
  write_to(tab, name)
  expect has_room_for(tab, name, ".notice")
  tab.tap("Fly it")
  expect becomes_true(60s, () => tab.has_text(css(".forecast"), "Clear skies"))
  expect has_room_for(tab, name, ".forecast")
  wait_to_arrive(tab)
  expect has_room_for(tab, name, ".reading")
  wait(3s)
  expect has_room_for(tab, name, ".answer")
}
