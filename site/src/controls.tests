// Steering by key, mouse and touch, and playing by keyboard alone.
import test_tabs { BrowserTab, becomes_true, css, wait }
import ./player {
  exposed, flat_scale, hearts, is_showing, open_game, open_on_a_phone, tallies, water,
}
import ./storyteller { cake }

with test_tabs

test "a held key moves the ring, which stays put when the key is let go" {
  tab = open_game()
  tab.click("Fly it")
  wait(250ms)
  key = each("left", "a")
  tab.key_down(key)
  wait(750ms)
  tab.key_up(key)
  wait(1500ms)
  expect exposed(tab) == "friend."
}

test "up dips the nose, and down dips the tail" {
  (key, word) = each(("up", "you"), ("w", "you"), ("down", "and"), ("s", "and"))
  tab = open_game()
  tab.click("Fly it")
  wait(250ms)
  tab.key_down(key)
  wait(400ms)
  tab.key_up(key)
  wait(1500ms)
  expect exposed(tab).split_text(" · ").list().has(word)
}

test "a key with Alt or Ctrl is left to the browser, but one with Shift isn't" {
  tab = open_game()
  tab.click("Fly it")
  tab.press("alt+p")
  expect not tab.is_visible("The rain can wait.")
  for key in ["control", "left"] { tab.key_down(key) }
  wait(750ms)
  for key in ["left", "control"] { tab.key_up(key) }
  wait(1s)
  expect exposed(tab) == "will · never"
  tab.press("shift+p")
  expect tab.is_visible("The rain can wait.")
}

test "the mouse steers from over the town too" {
  tab = open_game()
  tab.click("Fly it")
  sky = tab.bounding_box(css("#sky"))
  tab.point_at(css("#sky"), sky.width * 0.48, sky.height * 0.78)
  wait(2s)
  expect exposed(tab) == "flatmate,"
}

test "a touch on a word aims at it" {
  tab = open_on_a_phone(390, 800)
  tab.tap("Fly it")
  scale = flat_scale(tab)
  tab.finger_down(css("#flat-copy"), 290.0 * scale, 364.0 * scale)
  tab.finger_up()
  wait(5s)
  expect not tab.name_of(css("#flat-copy")).contains("thieving")
  expect tallies(tab) == ["3 of 4", "5 of 5"]
}

test "drags across the sky add up, wherever they start and however they end" {
  tab = open_on_a_phone(390, 800)
  tab.tap("Fly it")

  // A drag across the whole sky is 850 units of the sheet, so these move 170 left, to "friend".
  step = tab.bounding_box(css("#sky")).width * 100.0 / 850.0
  tab.finger_down(css("#sky"), 340.0, 150.0)
  tab.finger_move(css("#sky"), 340.0 - step, 150.0)
  tab.cancel_touch()
  tab.finger_down(css("#sky"), 200.0, 120.0)
  tab.finger_move(css("#sky"), 200.0 - 0.7 * step, 120.0)
  tab.finger_up()
  wait(5s)
  expect not tab.name_of(css("#flat-copy")).contains("friend")
  expect tallies(tab) == ["4 of 4", "4 of 5"] and water(tab)[1] == "0 drops"
}

// A held key moves the ring 272 of the sheet's units in a second.
fn move_ring(tab: BrowserTab, units: Int, back: Str, forward: Str) {
  key = if units < 0 { back } else { forward }
  tab.key_down(key)
  wait(50ms * (units.abs() * 20 + 136).floor_div(272))
  tab.key_up(key)
}

fn tab_to(tab: BrowserTab, target: Str, key: Str) {
  for _ in 0..12 {
    if not tab.is_focused(target) { tab.press(key) }
  }

  expect tab.is_focused(target)
}

test "the keyboard alone can look at Letters, win the cake note and write back" {
  set_time_limit(240s)
  tab = open_game()
  tab.resize(320, 568)
  tab_to(tab, "Letters", "shift+tab")
  tab.press("enter")
  expect tab.count(css("p", text: "0 of 4 endings")) == 5
  tab.press("escape")
  tab_to(tab, "Fly it", "tab")
  tab.set_frame_rate(20)
  tab.press("enter")
  wait(250ms)
  for i, (right, down) in [(85, -112), (-175, 56), (142, 56), (38, 56)] {
    move_ring(tab, right, "left", "right")
    move_ring(tab, down, "up", "down")
    expect becomes_true(10s, () => tallies(tab)[0] == "{3 - i} of 4")
  }

  move_ring(tab, 300, "up", "down")
  tab.set_frame_rate(4)
  expect becomes_true(60s, () => tab.is_focused("Write back"))
  expect hearts(tab) == "3 of 3 hearts"
  tab.press("enter")
  expect is_showing(tab, cake(:warm)) and tab.is_focused("Fly it")
}

test "the keyboard alone can write back after a cold reply" {
  set_time_limit(120s)
  tab = open_game()
  tab.press("enter")
  expect becomes_true(60s, () => tab.is_focused("Try again"))
  tab_to(tab, "Write back", "shift+tab")
  tab.press("enter")
  expect is_showing(tab, cake(:sore)) and tab.is_focused("Fly it")
}
