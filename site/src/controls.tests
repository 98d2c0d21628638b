import test_tabs { css, wait }
import ./player { open_on_a_phone, tallies, water }

with test_tabs

test "both pictures and the tallies fit on a phone, whichever way up it is" {
  (width, height) = each((375, 667), (844, 390))
  tab = open_on_a_phone(width, height)
  tab.tap("Fly it")
  expect not tab.overflows_horizontally(css("html"))
  (sky, flat) = (tab.bounding_box(css("#sky")), tab.bounding_box(css("#flat-copy")))
  expect not sky.overlaps(flat) and flat.width > 300.0
  for box in [sky, flat, tab.bounding_box(css(".tallies"))] {
    expect box.y >= 0.0 and box.y + box.height <= F64(height)
  }
}

test "a touch on a word aims at it" {
  tab = open_on_a_phone(390, 800)
  tab.tap("Fly it")
  scale = tab.bounding_box(css("#flat-copy")).width / 760.0
  tab.finger_down(css("#flat-copy"), 290.0 * scale, 364.0 * scale)
  tab.finger_up()
  wait(5s)
  expect not tab.name_of(css("#flat-copy")).contains("thieving")
  expect tallies(tab) == ["3 of 4", "5 of 5"]
}

test "drags across the sky add up, wherever they start and however they end" {
  tab = open_on_a_phone(390, 800)
  tab.tap("Fly it")

  // A drag across the whole sky is 850 units of the sheet, so these move 170 left, to "friend".
  step = tab.bounding_box(css("#sky")).width * 100.0 / 850.0
  tab.finger_down(css("#sky"), 340.0, 150.0)
  tab.finger_move(css("#sky"), 340.0 - step, 150.0)
  tab.cancel_touch()
  tab.finger_down(css("#sky"), 200.0, 120.0)
  tab.finger_move(css("#sky"), 200.0 - 0.7 * step, 120.0)
  tab.finger_up()
  wait(5s)
  expect not tab.name_of(css("#flat-copy")).contains("friend")
  expect tallies(tab) == ["4 of 4", "4 of 5"] and water(tab)[1] == "0 drops"
}
