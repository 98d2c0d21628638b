import ./sheet { Spot }

type Length = Int where 1 <= it <= 14

test "words face the sky, and follow each other without touching" (lengths: List<Length>) {
  areas = arrange(lengths.map(length => "n".repeat(length))) else return
  expect areas.size == lengths.size
  for area in areas {
    for x in [area.left, area.right] {
      for y in [area.top, area.bottom] { expect Spot { x, y }.faces_the_sky() }
    }
  }

  for i in 1..areas.size {
    (earlier, later) = (areas[i - 1], areas[i])
    expect earlier.bottom < later.top or (earlier.top == later.top and earlier.right < later.left)
  }
}

test "a line is centered on the crease" {
  // Each n is 19.8 wide, so these are 39 and 59, with a gap of 18.
  areas = arrange(["nn", "nnn"]) else panic("two words should fit")
  expect areas.map(area => (area.left, area.right)) == [(322, 361), (379, 438)]
}

test "a full sheet fits, and one more word doesn't" {
  // These are 99 wide, and the lines hold 1, 2, 3, 3, 4, 4 and then 5 each.
  full = arrange(List.filled(32, Text("nnnnn"))) else panic("32 words should fit")
  expect full.all(area => Spot { x: area.left, y: area.top }.faces_the_sky())
  expect full.all(area => Spot { x: area.right, y: area.bottom }.faces_the_sky())
  expect arrange(List.filled(33, Text("nnnnn"))) is none
}

test "a word that's wider than the sheet doesn't fit" { expect arrange(["m".repeat(24)]) is none }
