// The sheet of paper, lying flat with the plane's nose at the top. Its units are whole numbers, so
// that the rules about it are exact.

pub const width = 760
pub const height = 700

// The crease down the middle divides the left wing from the right.
pub const middle = 380

// The two top corners are folded under, along lines from the nose to this far down each edge.
pub const shoulder = 600

// A place on the sheet, from its top left corner.
pub data Spot { x: Int, y: Int }

pub type Wing = left | right

// A spot on the crease itself is on neither wing.
pub fn Spot.wing(self) -> Wing? {
  if @x < middle { :left } else if @x > middle { :right } else { none }
}

// Whether this is on the top of the plane, where rain can reach it.
pub fn Spot.faces_the_sky(self) -> Bool {
  0 <= @x <= width and @y <= height and (@x - middle).abs() * shoulder <= @y * middle
}

// Whether two spots are no further apart than `reach`.
pub spec fn Spot.is_near(self, other: Spot, reach: Int) -> Bool {
  (@x - other.x) * (@x - other.x) + (@y - other.y) * (@y - other.y) <= reach * reach
}

pub data Area { left: Int, top: Int, right: Int, bottom: Int }

pub fn Area.center(self) -> Spot { Spot { x: (@left + @right) / 2, y: (@top + @bottom) / 2 } }

pub spec fn Area.holds(self, spot: Spot) -> Bool {
  @left <= spot.x <= @right and @top <= spot.y <= @bottom
}

// Whether any part of the area is within `reach` of the spot.
pub fn Area.is_within(self, reach: Int, spot: Spot) -> Bool {
  across = max(0, max(@left - spot.x, spot.x - @right))
  down = max(0, max(@top - spot.y, spot.y - @bottom))
  across * across + down * down <= reach * reach
}

// `is_within` means what it says: some spot in the area is that near.
pub proof fn reach_is_a_distance(area: Area, reach: Int, spot: Spot, part: Spot) {
  require area.holds(part)

  spec nearest = Spot {
    x: spot.x.clamp(area.left, area.right),
    y: spot.y.clamp(area.top, area.bottom),
  }

  claim if area.is_within(reach, spot) returns is_within {
    if is_within {
      area.holds(nearest) and nearest.is_near(spot, reach)
    } else {
      not part.is_near(spot, reach)
    }
  }

  prove (nearest.x - spot.x) * (nearest.x - spot.x) <= (part.x - spot.x) * (part.x - spot.x)
  prove (nearest.y - spot.y) * (nearest.y - spot.y) <= (part.y - spot.y) * (part.y - spot.y)
}
