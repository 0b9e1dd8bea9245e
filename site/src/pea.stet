// A pea in motion. Its route is settled as it's tossed, and this only says where along it the pea
// is at each moment.
import shading { mix, random, saturate, sqrt }
import ./board { spout_depth }
import ./rules/odds { odd_stray }
import ./rules/route { Route, rows }

const peas_a_second: F32 = 270
pub const rows_a_second: F32 = 11

// How long a pea takes from the spout to the floor.
pub const fall_seconds: F32 = 3.4

// `released` is when it leaves the funnel, in seconds from the start of the pour. Peas are thinner
// than a slot, and each keeps to its own `lane`, from -0.5 to 0.5, so that their strokes don't all
// lie on one line.
pub data Pea { route: Route, released: F32, lane: F32 }

// The lanes close up toward the edges, where there's no crowd. So an odd pea's stroke lies exactly
// on its route, and its vine will cover it.
pub fn Pea.new(route: Route, number: Int) -> Pea {
  crowding = saturate(F32(odd_stray - route.stray()) / 2)
  Pea { route, released: release_time(number), lane: (random(route.bits) - 0.5) * crowding }
}

// A pour begins as a trickle, so that its first peas can be followed by eye.
pub fn release_time(number: Int) -> F32 {
  F32(number) / peas_a_second + sqrt(sqrt(F32(number))) * 0.3
}

// A pea rattles through the pegs at a steady rate, and then gathers speed.
pub fn depth_after(seconds: F32) -> F32 {
  steady = spout_depth + seconds * rows_a_second
  steady + max(steady - rows, 0).powi(2) * 0.23
}

// How many slots to the right of the funnel a route is at this depth. A pea leaves each peg
// sideways, and curves down onto the next.
pub fn across_at(route: Route, depth: F32) -> F32 {
  row = depth.to_int_clamped(0, rows - 1)
  hop = 1 - (1 - saturate(depth - F32(row))).powi(2)
  mix(F32(route.drift(row)), F32(route.drift(row + 1)), hop) / 2
}

// The lanes are squeezed together in the spout, and fill the whole slot below the pegs.
pub fn Pea.across(self, depth: F32) -> F32 {
  across_at(@route, depth) + @lane * mix(0.15, 1, sqrt(saturate(depth / rows)))
}
