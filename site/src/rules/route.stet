// A pea's way down through the pegs. It meets one peg in each row, and bounces left or right.
import random { Rng }

pub const rows = 28
pub const route_count = 1 << rows

// The peas land in a line of slots, which are numbered from the left.
pub const slot_count = rows + 1
pub const middle_slot = rows / 2

pub type Row = Int where 0 <= it < rows
pub type Bounces = Int where 0 <= it <= rows
pub type Slot = Int where 0 <= it < slot_count

// How many slots from the middle a pea lands.
pub type Stray = Int where 0 <= it <= middle_slot

// There's a bit for each row, from the lowest bit for the top row, and a 1 is a bounce to the
// right.
pub data Route { bits: u32 } where bits < route_count

// Every route is as likely as any other, which makes every bounce an even chance.
pub fn Route.toss(edit rng: Rng) -> Route {
  // The route is the generator's very next draw, as it fell, and nothing else is drawn.
  claim (Int(result.bits), rng) == next_draw(old rng)

  Route { bits: u32(rng.below(route_count)) }
}

// For claims: a generator's next even choice among all the routes, and the generator after it.
fn next_draw(take rng: Rng) -> (Int, Rng) {
  number = rng.below(route_count)
  (number, rng)
}

pub spec fn after_draws(rng: Rng, count: Int) -> Rng {
  if count <= 0 { rng } else { next_draw(after_draws(rng, count - 1)).1 }
}

// Whether these routes are a generator's next draws, in order, with none skipped or altered.
pub spec fn are_next_draws(routes: [Route], rng: Rng) -> Bool {
  every number, route in routes { route.bits == next_draw(after_draws(rng, number)).0 }
}

pub fn Route.goes_right(self, row: Row) -> Bool { (@bits >> row) & 1 == 1 }

// How many of the first so many bounces went to the right.
pub fn Route.rights(self, bounces: Bounces) -> Bounces {
  claim result <= bounces

  (@bits & ((u32(1) << bounces) - 1)).count_ones()
}

// How far the pea is to the right of the funnel after so many bounces, in half slots.
pub fn Route.drift(self, bounces: Bounces) -> Int { 2 * @rights(bounces) - bounces }

pub fn Route.slot(self) -> Slot { @rights(rows) }

pub fn Route.stray(self) -> Stray {
  claim 2 * result == @drift(rows).abs()

  (@slot() - middle_slot).abs()
}

// A pea starts under the funnel, moves half a slot at each peg in the way that it bounced, and
// lands in the slot that this brings it to.
pub proof fn only_bounces_move_a_pea(route: Route, row: Row) {
  claim route.drift(0) == 0
  claim route.drift(row + 1) == route.drift(row) + (if route.goes_right(row) { 1 } else { -1 })
  claim route.drift(rows) == 2 * (route.slot() - middle_slot)
}

spec fn twin(route: Route, row: Row) -> Route { Route { bits: route.bits ^ (u32(1) << row) } }

// At any row, the routes pair off into twins that differ in that bounce alone. So whatever a pea
// does at the other pegs, just as many routes go left at this one as go right.
pub proof fn every_bounce_is_even(route: Route, row: Row, other: Row) {
  claim twin(twin(route, row), row) == route
  claim (twin(route, row).goes_right(other) != route.goes_right(other)) == (other == row)
}
