import ./rules/route { Bounces }

test "the curve of a fall meets every corner of its route" (route: Route, bounces: Bounces) {
  expect across_at(route, F32(bounces)) == F32(route.drift(bounces)) / 2
}

test "a pea's lane never takes it out of its slot" (route: Route) {
  expect (Pea.new(route, 0).across(board.floor_depth) - F32(route.slot() - 14)).abs() <= 0.5
}

test "a pea starts at the spout, and reaches the floor just as it's counted" {
  expect depth_after(0) == spout_depth
  expect depth_after(fall_seconds - 0.05) < board.floor_depth <= depth_after(fall_seconds)
}
