import ../rules/stories/cake

fn posed(roll: F64, dive: F64) -> Pose {
  Pose { center: vec2(400.0, 300.0), scale: 0.7, tilt: Tilt { roll, dive } }
}

type Across = Int where 0 <= it <= 760
type Down = Int where 0 <= it < 700

test "the plane's picture puts each spot where folding does" (x: Across, y: Down, tilt: (i8, i8)) {
  pose = posed(F64(tilt.0) / 80.0, F64(tilt.1) / 80.0)
  strips = Panel.all.flat_map(panel => strips_of(panel, -1) + strips_of(panel, 1))
  strip = strips.first_where(it => it.is_within(0, Spot { x, y })) else panic("no strip has it")
  stretch = pose.stretch_of(strip)
  pictured = stretch.origin + stretch.across * F64(x) + stretch.along * F64(y)
  expect (pictured - pose.pixel_of(Spot { x, y })).length() < 1.0
}

test "rolling right lowers the right wing, and diving lowers the nose" {
  (right_tip, nose) = (Spot { x: 760, y: 600 }, Spot { x: 380, y: 0 })
  expect posed(1.0, 0.0).pixel_of(right_tip).y > posed(0.0, 0.0).pixel_of(right_tip).y
  expect posed(0.0, 1.0).pixel_of(nose).y > posed(0.0, 0.0).pixel_of(nose).y
}

test "both wings show their ink however the plane is tilted" {
  pose = posed(each(-1.6, 0.0, 1.6), each(-1.4, 0.0, 1.4))
  for strip in strips_of(:wing, each(-1, 1)) {
    if strip.top > 200 { expect pose.stretch_of(strip).shows_the_ink() }
  }
}

test "the whole plane stays in the picture, however the stick is held" {
  size = each(vec2(700.0, 700.0), vec2(1200.0, 500.0), vec2(400.0, 600.0))
  var flight = cake.quarrel.note(:opening).flight(0)
  flight.advance(2.0, Tilt { roll: each(-1.25, -0.5, 0.0, 1.25), dive: each(-1.25, 0.0, 1.25) })
  for (x, y) in [(380, 0), (0, 600), (0, 700), (38, 700), (380, 700), (722, 700), (760, 700)] {
    pixel = Pose.of(flight, size).pixel_of(Spot { x, y })
    expect 0.0 < pixel.x < size.x and 0.0 < pixel.y < size.y
  }
}

// The tests that read pixels find them by `pixel_of`, so it needs answers that don't come from it.
test "a level plane's nose, tail and tips are where geometry puts them" {
  for (x, y, right, down) in [
    (380, 0, 400.0, 85.2),
    (380, 700, 400.0, 513.8),
    (0, 700, 141.3, 432.2),
    (760, 700, 658.7, 432.2),
  ] {
    expect (posed(0.0, 0.0).pixel_of(Spot { x, y }) - vec2(right, down)).length() < 0.1
  }
}
