// How the sheet is folded into a plane. Its creases all run from nose to tail, and divide each half
// into a keel, a wing and a tip.
import ./sheet { Spot, middle }

// A Point is measured in 25ths of the sheet's unit. Each panel's slope is then a right triangle
// with whole sides, such as 7, 24 and 25, and folding needs no rounding.
pub const fineness = 25

const keel_end = 38
const wing_end = 342

// A place on the plane, from the tip of its nose.
pub data Point { right: Int, up: Int, back: Int }

// A panel lies between two distances from the middle of the sheet. Each unit of paper across it
// goes `run` outward and `rise` upward.
pub table Panel | start: Int | end: Int | run: Int | rise: Int {
  keel          | 0          | keel_end | 15       | 20
  wing          | keel_end   | wing_end | 24       | 7
  tip           | wing_end   | middle   | 7        | 24
}

// Folding doesn't stretch the paper.
claim every panel: Panel {
  panel.run * panel.run + panel.rise * panel.rise == fineness * fineness
}

// How many units of this panel are within `distance` of the middle.
fn Panel.part_within(self, distance: Int) -> Int { distance.clamp(@start, @end) - @start }

// Where a spot on the sheet is once it's been folded.
pub fn fold(spot: Spot) -> Point {
  distance = (spot.x - middle).abs()
  out = Panel.all.sum(panel => panel.part_within(distance) * panel.run)
  up = Panel.all.sum(panel => panel.part_within(distance) * panel.rise)
  Point { right: if spot.x < middle { -out } else { out }, up, back: spot.y * fineness }
}

// No two spots on the paper meet on the plane, so a mark on either can only be one on the other.
pub proof fn spots_stay_apart(a: Spot, b: Spot) {
  require a.faces_the_sky() and b.faces_the_sky()
  claim (fold(a) == fold(b)) == (a == b)
}

// Each panel stays flat: a step on the paper is the same step on the plane, wherever on the panel
// it's taken. That's why the flat copy's picture can be laid straight across a panel.
pub proof fn panels_stay_flat(panel: Panel, side: Int, distance: Int, y: Int) {
  require (side == -1 or side == 1) and panel.start <= distance <= panel.end
  require 0 <= y <= sheet.height

  spec corner = fold(Spot { x: middle + side * panel.start, y: 0 })
  spec point = fold(Spot { x: middle + side * distance, y })
  claim point.right == corner.right + side * (distance - panel.start) * panel.run
  claim point.up == corner.up + (distance - panel.start) * panel.rise
  claim point.back == corner.back + y * fineness
}

// What's on the left of the flat copy is on the plane's left wing, and likewise for the right.
pub proof fn wings_keep_their_sides(spot: Spot) {
  require spot.faces_the_sky()
  claim (spot.wing() == :left) == (fold(spot).right < 0)
  claim (spot.wing() == :right) == (fold(spot).right > 0)
}

expect fold(Spot { x: 380, y: 0 }) == Point { right: 0, up: 0, back: 0 }
expect fold(Spot { x: 332, y: 100 }) == Point { right: -810, up: 830, back: 2500 }
expect fold(Spot { x: 760, y: 700 }) == Point { right: 8132, up: 3800, back: 17500 }
