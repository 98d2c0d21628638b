import test_tabs { css, wait }
import ../player { exposed, open_game, point_at_sheet, tallies, water }

with test_tabs

test "pointing at a rude word washes it out, and its wing takes the water" {
  tab = open_game()
  tab.click("Fly it")
  point_at_sheet(tab, 465, 308)
  wait(2s)
  expect exposed(tab) == "greedy,"

  // The first drizzle runs from 30 m to 90 m, with a drop every 2 m.
  wait(7s)
  expect tallies(tab) == ["3 of 4", "5 of 5"] and water(tab) == ["0 drops", "30 drops"]
  expect tab.texts(css(".water.right em")) == ["sagging"] and tab.count(css(".water.left em")) == 0
  expect tab.name_of(css("#flat-copy")).contains("cake, you thieving, wonderful")
}
