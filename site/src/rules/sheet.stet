// The sheet of paper, lying flat with the plane's nose at the top. Its units are whole numbers, so
// that the rules about it are exact.

pub const width = 760
pub const height = 700

// The crease down the middle divides the left wing from the right.
pub const middle = 380

// The two top corners are folded under, along lines from the nose to this far down each edge.
pub const shoulder = 600

// A place on the sheet, from its top left corner.
pub data Spot { x: Int, y: Int }

pub type Wing = left | right

// A spot on the crease itself is on neither wing.
pub fn Spot.wing(self) -> Wing? {
  if @x < middle { :left } else if @x > middle { :right } else { none }
}

// Whether this is on the top of the plane, where rain can reach it.
pub fn Spot.faces_the_sky(self) -> Bool {
  0 <= @x <= width and @y <= height and (@x - middle).abs() * shoulder <= @y * middle
}

// Whether two spots are no further apart than `reach`.
pub spec fn Spot.is_near(self, other: Spot, reach: Int) -> Bool {
  (@x - other.x) * (@x - other.x) + (@y - other.y) * (@y - other.y) <= reach * reach
}

pub data Area { left: Int, top: Int, right: Int, bottom: Int }

pub fn Area.center(self) -> Spot { Spot { x: (@left + @right) / 2, y: (@top + @bottom) / 2 } }

pub spec fn Area.holds(self, spot: Spot) -> Bool {
  @left <= spot.x <= @right and @top <= spot.y <= @bottom
}

pub spec fn Area.nearest_to(self, spot: Spot) -> Spot {
  Spot { x: max(@left, min(spot.x, @right)), y: max(@top, min(spot.y, @bottom)) }
}

// Whether any part of the area is within `reach` of the spot.
pub fn Area.is_within(self, reach: Int, spot: Spot) -> Bool {
  claim if @left <= @right and @top <= @bottom { result == @nearest_to(spot).is_near(spot, reach) }

  across = max(0, max(@left - spot.x, spot.x - @right))
  down = max(0, max(@top - spot.y, spot.y - @bottom))

  // These are how far the nearest part is, across...
  prove if @left <= @right {
    across * across == (@nearest_to(spot).x - spot.x) * (@nearest_to(spot).x - spot.x)
  }

  // ...and down.
  prove if @top <= @bottom {
    down * down == (@nearest_to(spot).y - spot.y) * (@nearest_to(spot).y - spot.y)
  }

  across * across + down * down <= reach * reach
}

// `nearest_to` is a part of the area, and no other part is nearer.
pub proof fn no_part_is_nearer(area: Area, part: Spot, spot: Spot, reach: Int) {
  require area.holds(part)

  spec nearest = area.nearest_to(spot)
  claim area.holds(nearest)
  claim if part.is_near(spot, reach) { nearest.is_near(spot, reach) }

  // It's no further across, and no further down.
  prove (nearest.x - spot.x) * (nearest.x - spot.x) <= (part.x - spot.x) * (part.x - spot.x)
  prove (nearest.y - spot.y) * (nearest.y - spot.y) <= (part.y - spot.y) * (part.y - spot.y)
}

// An area that's within `first` of a spot, which is within `second` of a center, is within their
// sum of that center.
pub proof fn reaches_add_up(area: Area, spot: Spot, center: Spot, first: Int, second: Int) {
  require area.left <= area.right and area.top <= area.bottom and first >= 0 and second >= 0
  require spot.is_near(center, second)

  spec nearest = area.nearest_to(spot)
  claim if nearest.is_near(spot, first) { area.nearest_to(center).is_near(center, first + second) }

  if nearest.is_near(spot, first) {
    triangle_inequality(nearest, spot, center, first, second)
    no_part_is_nearer(area, nearest, center, first + second)
  }
}

proof fn triangle_inequality(a: Spot, b: Spot, c: Spot, first: Int, second: Int) {
  require first >= 0 and second >= 0 and a.is_near(b, first) and b.is_near(c, second)
  claim a.is_near(c, first + second)

  spec (p, q, r, s) = (a.x - b.x, a.y - b.y, b.x - c.x, b.y - c.y)
  spec (dot, cross) = (p * r + q * s, p * s - q * r)

  // This is Lagrange's identity, which bounds the dot product.
  prove dot * dot + cross * cross == (p * p + q * q) * (r * r + s * s)
  products_keep_order(p * p + q * q, first * first, r * r + s * s, second * second)
  no_side_is_longer(dot, cross, first * second)
}

proof fn products_keep_order(a: Int, b: Int, c: Int, d: Int) {
  require 0 <= a <= b and 0 <= c <= d
  claim a * c <= b * d
}

proof fn no_side_is_longer(side: Int, other: Int, diagonal: Int) {
  require diagonal >= 0 and side * side + other * other <= diagonal * diagonal
  claim side <= diagonal
}
