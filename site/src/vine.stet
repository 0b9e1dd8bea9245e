// What an odd pea grows into.
import math { tau }
import shading { Rgb, Vec2, random }
import ./board { Board }
import ./pea { across_at }
import ./rules/odds { is_odd, one_in }
import ./rules/route { Route, Row, rows }
import ./rules/splendor { Splendor, splendor_of }
import ./species { Species }

// A shoot takes this long to reach the lowest peg, and then climbs at a steady rate.
pub const sprouting_seconds: F32 = 1.6
const rows_a_second: F32 = 7
pub const blooming_age = age_at(0) + 0.5

// The breeze in paint/brush repeats itself after this long, and a plant is full grown well before.
const breeze_seconds: F32 = 10 * tau
pub const full_grown_age = breeze_seconds

// `hill` is its hill's number on the sheet, `crown` is the middle of its blossom, and `age` is the
// seconds since its pea landed, less any whole breezes that `grow` has taken off.
pub data Vine { hill: Size, board: Board, ink: Rgb, route: Route, crown: Vec2, age: F32 = 0 }

// An old plant goes back to the same moment of an earlier breeze, so its age stays small enough for
// an F32 to count frames.
pub fn Vine.grow(edit self, seconds: F32) {
  @age += seconds
  if @age > breeze_seconds * 2 { @age = breeze_seconds + @age.floor_mod(breeze_seconds) }
}

// The age at which a vine has climbed to this depth.
pub fn age_at(depth: F32) -> F32 { sprouting_seconds + (rows - depth) / rows_a_second }

// Where its pea passed this depth on the way down.
pub fn Vine.place(self, depth: F32) -> Vec2 { @board.place(across_at(@route, depth), depth) }

// A plant's looks all come from its route. This is one of them, as a number from 0.0 to 1.0.
pub fn gene(route: Route, number: Int) -> F32 { random(Int(route.bits) * 7919 + number * 104_729) }

pub fn species_of(route: Route) -> Species {
  Species.all[(gene(route, 0) * F32(Species.all.size)).to_int_clamped(0, Species.all.size - 1)]
}

pub fn Vine.species(self) -> Species { species_of(@route) }

pub fn Vine.splendor(self) -> Splendor { splendor_of(@route.stray()) }

// Only the odds decide between two vines, and not their side, hill, species or age.
pub proof fn the_unlikelier_vine_is_the_more_extravagant(vine: Vine, other: Vine) {
  require is_odd(vine.route) and is_odd(other.route)

  spec odds = one_in(vine.route.stray())
  spec other_odds = one_in(other.route.stray())
  claim if odds > other_odds {
    vine.splendor().outdoes(other.splendor()) and vine.radius() > other.radius()
  }

  claim if odds == other_odds {
    vine.splendor() == other.splendor() and vine.radius() == other.radius()
  }
}

pub fn Vine.is_in_bloom(self) -> Bool { @age > blooming_age }

pub fn Vine.radius(self) -> F32 { F32(@splendor().radius) }

// The blossom's radius, with the thick of its plumes if it has any.
pub fn Vine.reach(self) -> F32 {
  if @splendor().plumes > 0 { @radius() * 1.4 } else { @radius() }
}

// The way that the stem is heading as it climbs to this row's bounce.
pub fn Vine.upward(self, row: Row) -> Vec2 {
  (@board.corner(@route, row) - @board.corner(@route, row + 1)).normalize_or_zero()
}

// The leaves take turns to left and right of the stem.
pub fn leaf_side(row: Row) -> F32 {
  if row % 2 == 0 { 1 } else { -1 }
}

// A small flower beside the stem, which starts to open when the vine's age is `born`.
pub data Floret { center: Vec2, facing: Vec2, radius: F32, born: F32 }

// Each is across the stem from a leaf. The more there are, the farther down the vine they reach.
pub fn Vine.florets(self) -> List<Floret> {
  claim result.size == @splendor().florets

  count = @splendor().florets
  List.filled_by(count, number => {
    row = (number + 1) * min(count * 3 + 2, rows - 1) / count
    facing = @upward(row).perpendicular() * -leaf_side(row)
    radius = (7 + @radius() * 0.16) * (1.15 - F32(row) / rows * 0.5)
    center = @board.corner(@route, row) + facing * (radius * 0.85)
    Floret { center, facing, radius, born: age_at(F32(row)) + 0.5 }
  })
}
