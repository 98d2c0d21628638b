import test_tabs { BrowserTab, TestColor, becomes_true, css, wait }
import vectors { vec2 }
import ./draw/pose { Pose }
import ./player { dry_paper, flat_color, open_game, point_at_sheet, tallies, water }
import ./rules/flight { Tilt }
import ./rules/sheet { Spot }
import ./rules/stories/cake

with test_tabs

// Dry paper is cream, even in the shade, and water is blue.
fn is_wet(color: TestColor) -> Bool { color.b > color.r }

test "a wet patch is in the same place on the plane and on the flat copy" {
  set_time_limit(120s)
  tab = open_game()
  tab.click("Fly it")
  point_at_sheet(tab, 170, 660)
  expect becomes_true(15s, () => water(tab) == ["30 drops", "0 drops"])
  point_at_sheet(tab, 520, 300)
  wait(1250ms)
  tab.press("p")
  wait(500ms)

  // The same flight is flown here, to learn how the plane is tilted.
  var twin = cake.quarrel.note(:opening).flight(0)
  while twin.letter.marks.size < 30 { twin.advance(0.25, Tilt.exposing(170.0, 660.0)) }
  twin.advance(1.25, Tilt.exposing(520.0, 300.0))
  sky = tab.bounding_box(css("#sky"))
  pose = Pose.of(twin, vec2(sky.width, sky.height))

  // The sagging wing has drawn the patch a little to the left of where it was aimed.
  for (x, y, is_in_patch) in [
    (135, 660, true), (625, 660, false), (215, 680, false), (55, 660, false), (110, 612, false),
  ] {
    pixel = pose.pixel_of(Spot { x, y })
    on_plane = tab.color_at(css("#sky"), pixel.x, pixel.y)
    expect is_wet(flat_color(tab, x, y)) == is_in_patch
    expect is_wet(on_plane) == is_in_patch
    expect is_in_patch or on_plane.g > 200
  }
}

test "the pictures are drawn again when the window changes size" {
  tab = open_game()
  wait(500ms)
  tab.resize(1300, 900)
  wait(500ms)
  expect tab.attribute(css("#sky"), "height") == "{tab.bounding_box(css("#sky")).height.round()}"
  expect flat_color(tab, 200, 685) == dry_paper
}

test "an arrow points to a ring that has left the sheet" {
  tab = open_game()
  tab.click("Fly it")
  tab.key_down("right")
  wait(500ms)
  expect not is_wet(flat_color(tab, 744, 420))
  wait(2s)
  expect is_wet(flat_color(tab, 744, 420))
}

// How sharply the ink stands out in the g of "greedy", which the drops themselves don't reach.
fn contrast(tab: BrowserTab) -> Int {
  greens = List.filled_by(9, step => flat_color(tab, 410 + step * 2, 310).g)
  (greens.max() else 0) - (greens.min() else 0)
}

test "the dots count a word's drops, and once it's washed out it can't be read" {
  tab = open_game()

  // With fewer frames, two drops could land in one.
  tab.set_frame_rate(10)
  tab.click("Fly it")
  point_at_sheet(tab, 475, 308)
  expect becomes_true(5s, () => water(tab)[1] == "2 drops")
  tab.press("p")
  wait(500ms)
  expect List.filled_by(5, dot => is_wet(flat_color(tab, 444 + dot * 11, 283)))
    == [true, true, false, false, false]
  expect contrast(tab) > 60

  tab.press("p")
  expect becomes_true(5s, () => tallies(tab)[0] == "3 of 4")
  tab.press("p")
  wait(500ms)
  expect contrast(tab) < 25
}
