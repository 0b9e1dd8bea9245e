// One pour, at its place on the paper.
import random { Rng }
import shading { Rgb }
import ./board { Board }
import ./pea { fall_seconds, release_time }
import ./rules/pour { Pour }

pub const peas_per_hill = 2400

// How long a funnel takes to empty.
pub const pour_seconds = release_time(peas_per_hill)

// `age` is the seconds since the first pea left the funnel. It's negative while the pegs go up.
pub type Hill {
  pub readonly board: Board,
  pub readonly ink: Rgb,
  pub readonly pour: Pour,
  pub readonly age: F32,
}

pub fn Hill.new(edit rng: Rng, board: Board, ink: Rgb, delay: F32 = 0) -> Hill {
  Hill { board, ink, pour: Pour.new(edit rng, peas_per_hill), age: -delay }
}

pub fn Hill.advance(edit self, seconds: F32) {
  @age += seconds
  while not @pour.is_over() and release_time(@pour.landed) + fall_seconds <= @age {
    @pour.land_up_to(@pour.landed + 1)
  }
}
