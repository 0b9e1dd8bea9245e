// How unlikely a landing is, and which landings are odd enough to sprout.
import ./route { Route, Stray, middle_slot, route_count, rows, slot_count }

// A pea sprouts if it lands at least this many slots from the middle.
pub const odd_stray = 9

// For each stray, how many routes land at least that far out, on either side.
const routes_as_far: List<Int> =
  List.filled_by(middle_slot + 1, stray => count_routes_as_far(stray))

// The routes to each slot are a row of Pascal's triangle.
fn count_routes_as_far(stray: Int) -> Int {
  var total = 0, routes_to_slot = 1
  for slot in 0..slot_count {
    if (slot - middle_slot).abs() >= stray { total += routes_to_slot }
    routes_to_slot = routes_to_slot * (rows - slot) / (slot + 1)
  }

  total
}

// One pea in this many strays at least so far, rounded down.
pub fn one_in(stray: Stray) -> Int { route_count / routes_as_far[stray] }

pub fn is_odd(route: Route) -> Bool {
  claim result == (one_in(route.stray()) >= 1000)
  claim result == (route.rights(rows) >= 23 or rows - route.rights(rows) >= 23)

  route.stray() >= odd_stray
}

// Rounding never makes an odd pea's odds the same as those of another stray.
pub proof fn the_farther_the_unlikelier(odd: Stray, other: Stray) {
  require odd >= odd_stray

  claim (one_in(other) > one_in(odd)) == (other > odd)
}
