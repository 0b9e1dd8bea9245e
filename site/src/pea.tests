import ./rules/route { Bounces }

test "the curve of a fall meets every corner of its route" (route: Route, bounces: Bounces) {
  expect across_at(route, F32(bounces)) == F32(route.drift(bounces)) / 2
}

test "a pea's lane never takes it out of its slot" (route: Route) {
  expect (Pea.new(route, 0).across(board.floor_depth) - F32(route.slot() - 14)).abs() <= 0.5
}

test "a pea starts at the spout, and reaches the floor just as it's counted" {
  expect depth_after(0) == spout_depth
  expect depth_after(fall_seconds - 0.05) < board.floor_depth <= depth_after(fall_seconds)
}

test "from one peg to the next, a fall moves only the way that it bounced" (route: Route) {
  for eighths in 0..28 * 8 {
    moved = across_at(route, F32(eighths + 1) / 8) - across_at(route, F32(eighths) / 8)
    expect if route.goes_right(eighths / 8) { moved > 0 } else { moved < 0 }
  }
}

test "above and below the pegs, a fall is straight down" (route: Route) {
  for eighths in -12..=0 { expect across_at(route, F32(eighths) / 8) == 0 }
  for depth in 28..=50 {
    expect across_at(route, F32(depth)) == F32(route.slot() - 14)
  }
}

test "a pea is within half a slot of its route all the way down" (route: Route, number: u16) {
  pea = Pea.new(route, number)
  for quarters in -6..=200 {
    depth = F32(quarters) / 4
    expect (pea.across(depth) - across_at(route, depth)).abs() <= 0.5
  }
}
