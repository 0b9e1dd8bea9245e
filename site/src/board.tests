const sample = Board { spout: vec2(800, 200), ground: 715, pitch: 30 }

test "locate undoes place" (route: Route, bounces: Bounces) {
  (across, depth) = sample.locate(sample.corner(route, bounces))
  expect across.is_near(F32(route.drift(bounces)) / 2, 0.001) and depth.is_near(F32(bounces), 0.001)
}

test "a pea leaves the pegs above the ground, and drops straight to its landing" (route: Route) {
  (last, landing) = (sample.corner(route, 28), sample.landing(route))
  expect last.x == landing.x and last.y < landing.y
}

test "the end slots are fourteen from the middle, and their pegs are above the ground too" {
  leftmost = Route { bits: 0 }
  expect sample.landing(leftmost) == vec2(380, 715)
  expect sample.corner(leftmost, 28).y < 715
}

test "from any peg, both bounces lead downhill" {
  for row in 0..28 {
    for rights in 0..=row {
      (across, depth) = (F32(2 * rights - row) / 2, F32(row))
      peg = sample.place(across, depth)
      expect sample.place(across - 0.5, depth + 1).y > peg.y
      expect sample.place(across + 0.5, depth + 1).y > peg.y
    }
  }
}
