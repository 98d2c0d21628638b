import test_tabs { TestColor, css }
import vectors { vec2 }
import ../luck { Luck }
import ../player { flat_color, open_game }
import ../rules/sheet { Spot }
import ../twin { KnownRain, Move, fly, throw_note }
import ./pose { Pose }

// Only the ring's line is this deep a blue. A splash is paler.
fn is_on_the_ring(color: TestColor) -> Bool { color.r < 70 and color.b > 150 }

test "both pictures draw the ring that the drops are landing in"
    with test_tabs, Luck = KnownRain { number: 1 } {
  set_time_limit(120s)
  tab = open_game()
  tab.resize(1000, 640, pixel_ratio: 2.0)
  var twin = throw_note(tab, "Hi")
  sky = tab.bounding_box(css("#sky"))

  // The first move ends in a drizzle, and the second in a shower.
  for (move, reach) in [
    (Move { x: 220, y: 560, frames: 16 }, 26),
    (Move { x: 560, y: 540, frames: 40 }, 42),
  ] {
    fly(tab, edit twin, move)
    center = twin.exposure()?.center else panic("it should be raining")
    expect twin.exposure()?.reach == reach
    pose = Pose.of(twin, vec2(sky.width, sky.height))
    for (right, down) in [(1, 0), (-1, 0), (0, 1), (0, -1)] {
      for radius in [reach - 5, reach, reach + 5] {
        spot = Spot { x: center.x + right * radius, y: center.y + down * radius }
        pixel = pose.pixel_of(spot)
        expect is_on_the_ring(flat_color(tab, spot.x, spot.y)) == (radius == reach)
        expect is_on_the_ring(tab.color_at(css("#sky"), pixel.x, pixel.y)) == (radius == reach)
      }
    }
  }
}
