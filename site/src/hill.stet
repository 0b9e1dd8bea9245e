// One pour, at its place on the paper.
import random { Rng }
import shading { Rgb, saturate, sin, smoothstep }
import ./board { Board }
import ./funnel { Funnel }
import ./pea { fall_seconds, release_time }
import ./rules/pour { Pour }
import ./rules/route { after_draws, are_next_draws }

pub const peas_per_hill = 2000

// How long a funnel takes to empty.
pub const pour_seconds = release_time(peas_per_hill)
const drying_seconds: F32 = 14

// `age` is the seconds since the first pea left the funnel. It's negative while the pegs go up.
pub type Hill {
  pub readonly board: Board,
  pub readonly ink: Rgb,
  pub readonly pour: Pour,
  pub readonly age: F32,
}
  claim @pour.routes.size == 2000

pub fn Hill.new(edit rng: Rng, board: Board, ink: Rgb, delay: F32 = 0) -> Hill {
  claim are_next_draws(result.pour.routes, old rng) and rng == after_draws(old rng, peas_per_hill)
  claim result.pour.landed == 0 and identical(result.board, board)

  Hill { board, ink, pour: Pour.new(edit rng, peas_per_hill), age: -delay }
}

// Whether this is the same hill at a later time: its peas and its place haven't changed, and every
// pea that had landed is still down.
pub spec fn Hill.follows(self, earlier: Hill) -> Bool {
  @pour.routes == earlier.pour.routes
    and identical(@board, earlier.board)
    and @pour.landed >= earlier.pour.landed
}

pub fn Hill.advance(edit self, seconds: F32) {
  claim @follows(old self)
  claim @pour.sprouts.starts_with(old @pour.sprouts)

  @age += seconds
  while not @pour.is_over() and release_time(@pour.landed) + fall_seconds <= @age {
    @pour.land_up_to(@pour.landed + 1)
  }
}

// Skips ahead to when every pea has landed, and the ink has dried.
pub fn Hill.dry(edit self) {
  claim @follows(old self) and @pour.landed == 2000

  @pour.land_up_to(peas_per_hill)
  @age = pour_seconds + drying_seconds
}

// From 0.0 to 1.0. The pegs go up before the first pea, and come down after the last.
pub fn Hill.presence_of_pegs(self) -> F32 {
  saturate(@age * 1.5 + 1) * saturate((pour_seconds + fall_seconds - @age) / 1.5 + 1)
}

// Its funnel, which trembles for as long as it pours.
pub fn Hill.funnel(self) -> Funnel {
  level = saturate(1 - @age / pour_seconds)
  tilt = sin(@age * 23) * 0.014 * smoothstep(0, 0.5, @age) * smoothstep(0, 0.1, level)
  Funnel { spout: @board.spout, ink: @ink, level, tilt }
}

// From 1.0 while it pours, to 0.0 once the ink has dried.
pub fn Hill.wetness(self) -> F32 { smoothstep(drying_seconds, 2, @age - pour_seconds) }
