// Chooses the rain for each flight. It's a port so that a test can know where the drops will fall.

pub port Luck {
  seed() -> Int
}

pub data Chance {}

pub Chance is Luck {
  fn seed(self) -> Int { Random.below(1_000_000) }
}
