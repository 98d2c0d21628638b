import test_tabs { becomes_true, css, wait }
import ../player { exposed, open_game, point_at_sheet, tallies, water }

with test_tabs

test "pointing at a rude word washes it out, and its wing takes the water" {
  tab = open_game()
  tab.click("Fly it")
  point_at_sheet(tab, 465, 308)
  wait(2s)
  expect exposed(tab) == "greedy,"

  // The first drizzle runs from 30 m to 90 m, with a drop every 2 m.
  wait(7s)
  expect tallies(tab) == ["3 of 4", "5 of 5"] and water(tab) == ["0 drops", "30 drops"]
  expect tab.texts(css(".water.right em")) == ["sagging"] and tab.count(css(".water.left em")) == 0
  expect tab.name_of(css("#flat-copy")).contains("cake, you thieving, wonderful")
}

test "a wing is said to sag from its ninth drop more than the other has" {
  tab = open_game()

  // With fewer frames, two drops could land in one.
  tab.set_frame_rate(10)
  tab.click("Fly it")
  point_at_sheet(tab, 200, 532)
  expect becomes_true(10s, () => water(tab) == ["8 drops", "0 drops"])
  expect tab.count(css(".water em")) == 0
  expect becomes_true(1s, () => water(tab) == ["9 drops", "0 drops"])
  expect tab.texts(css(".water.left em")) == ["sagging"] and tab.count(css(".water.right em")) == 0
}
