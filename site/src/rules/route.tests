import random

test "a route is read from its lowest bit" {
  route = Route { bits: 0b1011 }
  expect [0, 1, 2, 3, 4, 5].map(bounces => route.drift(bounces)) == [0, 1, 2, 1, 2, 1]
  expect route.slot() == 3 and route.stray() == 11
}

test "a pea that always bounces the same way lands in an end slot" {
  expect Route { bits: 0 }.slot() == 0
  expect Route { bits: route_count - 1 }.slot() == 28
}

// Of 20,000 fair tosses, the heads are within 300 of half in all but one run of 45,000.
test "tossed peas go right half the time at each row, whatever they did at the one before" {
  var rng = random.new(1)
  routes = List.filled_by(20_000, _ => Route.toss(edit rng))
  for row in 0..rows {
    expect 9700 < routes.count(route => route.goes_right(row)) < 10_300
  }

  for row in 1..rows {
    expect 9700 < routes.count(route => route.goes_right(row) == route.goes_right(row - 1)) < 10_300
  }
}

// Counts can't see the far tails, where the flowers are, so this compares every toss. About 27 in a
// million stray 11 slots or more.
test "each toss is the generator's next draw, however far it strays" {
  var rng = random.new(3), twin_rng = random.new(3), farthest = 0
  for _ in 0..1_000_000 {
    route = Route.toss(edit rng)
    expect Int(route.bits) == twin_rng.below(268_435_456)
    farthest = max(farthest, route.stray())
  }

  expect farthest >= 12
}
