fn route_of(showers: List<Shower>) -> Route { Route { length: 100.0, wind: 0.0, showers } }

test "each shower has its own drops, evenly spaced" {
  route = route_of([
    Shower { rain: :drizzle, start: 10.0, end: 16.0 },
    Shower { rain: :shower, start: 16.0, end: 19.0 },
    Shower { rain: :downpour, start: 50.0, end: 50.0 },
  ])
  expect route.drops(1).map(drop => drop.distance) == [11.0, 13.0, 15.0, 16.625, 17.875]
  expect route_of([]).drops(1).is_empty()
}

test "drops fall all over the ring, and differently in each flight" {
  route = route_of([Shower { rain: :downpour, start: 0.0, end: 100.0 }])
  drops = route.drops(1)
  expect drops.any(drop => drop.right > 60) and drops.any(drop => drop.right < -60)
  expect drops.any(drop => drop.down > 60) and drops.any(drop => drop.down < -60)
  expect drops == route.drops(1) and drops != route.drops(2)
}

test "showers can't overlap, run backward or fall beyond a window" {
  for (start, end) in [(19.0, 30.0), (40.0, 30.0), (90.0, 101.0), (-5.0, 5.0)] {
    showers = [
      Shower { rain: :drizzle, start: 10.0, end: 20.0 },
      Shower { rain: :shower, start, end },
    ]
    expect not are_in_order(showers, 100.0)
  }
}
