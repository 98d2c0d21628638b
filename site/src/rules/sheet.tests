test "the nose and the tail face the sky, but the folded corners don't" {
  for (x, y) in [(320, 0), (0, 400), (640, 400), (0, 680), (640, 680), (160, 200)] {
    expect Spot { x, y }.faces_the_sky()
  }

  for (x, y) in [(0, 0), (640, 0), (159, 200), (481, 200), (320, -1), (-1, 500), (320, 681)] {
    expect not Spot { x, y }.faces_the_sky()
  }
}

test "the crease divides the wings" {
  expect Spot { x: 319, y: 9 }.wing() == :left
  expect Spot { x: 320, y: 9 }.wing() is none
  expect Spot { x: 321, y: 9 }.wing() == :right
}

test "reach is measured to the nearest edge or corner" {
  area = Area { left: 10, top: 10, right: 50, bottom: 30 }
  expect area.is_within(0, Spot { x: 20, y: 20 })
  expect area.is_within(5, Spot { x: 5, y: 20 }) and not area.is_within(5, Spot { x: 4, y: 20 })
  expect area.is_within(5, Spot { x: 53, y: 34 }) and not area.is_within(5, Spot { x: 54, y: 34 })
}
