test "the nose and the tail face the sky, but the folded corners don't" {
  for (x, y) in [(380, 0), (0, 600), (760, 600), (0, 700), (760, 700), (190, 300)] {
    expect Spot { x, y }.faces_the_sky()
  }

  for (x, y) in [(0, 0), (760, 0), (189, 300), (571, 300), (380, -1), (-1, 650), (380, 701)] {
    expect not Spot { x, y }.faces_the_sky()
  }
}

test "the crease divides the wings" {
  expect Spot { x: 379, y: 9 }.wing() == :left
  expect Spot { x: 380, y: 9 }.wing() is none
  expect Spot { x: 381, y: 9 }.wing() == :right
}

test "reach is measured to the nearest edge or corner" {
  area = Area { left: 10, top: 10, right: 50, bottom: 30 }
  expect area.is_within(0, Spot { x: 20, y: 20 })
  expect area.is_within(5, Spot { x: 5, y: 20 }) and not area.is_within(5, Spot { x: 4, y: 20 })
  expect area.is_within(5, Spot { x: 53, y: 34 }) and not area.is_within(5, Spot { x: 54, y: 34 })
}
