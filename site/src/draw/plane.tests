import test_tabs { TestColor, css }
import ../luck { Luck }
import ../player { flat_color, nose, open_game }
import ../twin { KnownRain, Move, fly, follow, throw_note, twin_of }

// This steers from tip to tip, so that the first drizzle leaves a trail of single drops.
const crossing: List<Move> = [
  Move { x: 15, y: 650, frames: 17 },
  Move { x: 200, y: 560, frames: 3 },
  Move { x: 375, y: 480, frames: 4 },
  Move { x: 375, y: 600, frames: 3 },
  Move { x: 420, y: 640, frames: 3 },
  Move { x: 420, y: 400, frames: 4 },
  Move { x: 580, y: 560, frames: 3 },
  Move { x: 750, y: 670, frames: 6 },
]

// Whether the spot is on this panel, clear of the lines that are drawn around it.
fn is_well_inside(panel: Panel, side: Int, spot: Spot) -> Bool {
  panel.start + 5 <= (spot.x - middle) * side <= panel.end - 5
    and spot.y <= height - 5
    and Spot { ..spot, y: spot.y - 10 }.faces_the_sky()
}

// A mark on this panel that has dry paper all around it.
fn lone_mark(marks: [Spot], panel: Panel, side: Int) -> Spot? {
  marks.first_where(mark => {
    is_well_inside(panel, side, mark)
      and is_well_inside(panel, side, Spot { ..mark, y: mark.y - 15 })
      and marks.count(other => (paper.at(other) - paper.at(mark)).length() < 30.0) == 1
  })
}

// The first seed whose rain leaves a lone mark on all six panels.
fn telling_rain() -> KnownRain {
  for number in 0..2000 {
    var twin = twin_of("Hi", number)
    for move in crossing { follow(edit twin, move) }
    marks = twin.letter.marks
    if Panel.all.all(panel => [-1, 1].all(side => lone_mark(marks, panel, side) is not none)) {
      return KnownRain { number }
    }
  }

  panic("the crossing misses a panel")
}

// A mark's radius is from 7 to 11, so the first five of these are on it and the rest are off it.
const around: List<(Int, Int, Bool)> = [
  (0, 0, true), (-4, 0, true), (4, 0, true), (0, -4, true), (0, 4, true),
  (-15, 0, false), (15, 0, false), (0, 15, false),
]

// A mark takes 29 from the paper's red, or 18 in the deepest shade.
fn expect_mark_at(mark: Spot, panel: Panel, side: Int, color_at: fn(Spot) -> TestColor) {
  dry = color_at(Spot { ..mark, y: mark.y - 15 }).r
  expect dry > 170
  for (right, down, is_wet) in around {
    spot = Spot { x: mark.x + right, y: mark.y + down }
    if not is_well_inside(panel, side, spot) { continue }
    darkening = dry - color_at(spot).r
    expect if is_wet { 15 <= darkening <= 32 } else { darkening.abs() <= 3 }
  }
}

test "a single drop is in the same place in both pictures, on each keel, wing and tip"
    with test_tabs, Luck = telling_rain() {
  set_time_limit(120s)
  tab = open_game()
  tab.resize(1000, 640, pixel_ratio: 2.0)
  var twin = throw_note(tab, "Hi")
  for move in crossing { fly(tab, edit twin, move) }
  sky = tab.bounding_box(css("#sky"))

  // These bank right, fly level and bank left, each with the ring out of the way. In a bank, the
  // higher keel and tip are edge on, or show their backs.
  for (x, y, higher_side) in [(750, 100, -1), (nose.x, nose.y, 0), (10, 100, 1)] {
    fly(tab, edit twin, Move { x, y, frames: 5 })
    pose = Pose.of(twin, vec2(sky.width, sky.height))
    for panel in Panel.all {
      for side in [-1, 1] {
        if panel != :wing and side == higher_side { continue }
        mark = lone_mark(twin.letter.marks, panel, side) else panic("its drop has company")
        expect_mark_at(mark, panel, side, spot => flat_color(tab, spot.x, spot.y))
        expect_mark_at(mark, panel, side, spot => {
          pixel = pose.pixel_of(spot)
          tab.color_at(css("#sky"), pixel.x, pixel.y)
        })
      }
    }
  }
}

// Whether a spot is in an outline whose corners go around it in order, or on its edge.
fn encloses(corners: [Spot], spot: Spot) -> Bool {
  turns = List.filled_by(corners.size, i => {
    (from, to) = (corners[i], corners[(i + 1) % corners.size])
    (to.x - from.x) * (spot.y - from.y) - (to.y - from.y) * (spot.x - from.x)
  })

  turns.all(turn => turn >= 0) or turns.all(turn => turn <= 0)
}

test "the plane is drawn from just the part of the sheet that rain can mark" {
  outlines = Panel.all.flat_map(panel => [edge_of(panel, -1), edge_of(panel, 1)])
  for x in -2..=762 {
    for y in -2..=702 by 11 {
      expect outlines.any(outline => encloses(outline, Spot { x, y }))
        == Spot { x, y }.faces_the_sky()
    }
  }
}
