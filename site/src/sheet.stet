// One sheet of paper, and the hills that have been poured on it.
import random { Rng }
import shading { Camera2d, Vec2, mix, saturate, sqrt, vec2 }
import ./board { Board }
import ./hill { Hill }
import ./palette { InkId, Season }
import ./vine { Vine }

// No funnel is nearer the top than this, which leaves room for its flowers.
pub const headroom: F32 = 125

// The hills are in the order that they were begun, and the vines in the order that they sprouted.
pub type Sheet {
  pub readonly season: Season,
  pub readonly size: Vec2,
  pub readonly sun: Vec2,
  pub readonly hills: List<Hill> = [],
  pub readonly vines: List<Vine> = [],
  rng: Rng,
}

// A sheet is cut to the window's shape, and always has the same area.
pub fn Sheet.new(edit rng: Rng, season: Season, aspect: F32) -> Sheet {
  size = vec2(sqrt(aspect), 1 / sqrt(aspect)) * 1265
  sun = vec2(0.15 + F32(rng.float()) * 0.7, 0.17 + F32(rng.float()) * 0.12) * size
  Sheet { season, size, sun, rng: random.new(rng.next()) }
}

// If the window changes shape, it shows the whole sheet, with more paper above it or beside it.
pub fn Sheet.view(self, aspect: F32) -> Camera2d {
  size = vec2(aspect, 1) * max(@size.y, @size.x / aspect)
  Camera2d { top_left: (@size - size) * vec2(0.5, 1), size }
}

// The y of the ground, as `nearness` goes from 0.0 for the farthest hills to 1.0 for the nearest.
pub fn Sheet.ground_at(self, nearness: F32) -> F32 {
  mix(min(@size.y * 0.68, headroom + @usual_fall() * 1.1), @size.y * 0.97, nearness)
}

pub fn Sheet.nearness(self, board: Board) -> F32 {
  saturate((board.ground - @ground_at(0)) / (@ground_at(1) - @ground_at(0)))
}

// A tall sheet has steep hills, as a hanging scroll does.
pub fn Sheet.usual_fall(self) -> F32 { min(@size.y * 0.54, 660) }
pub fn Sheet.usual_pitch(self) -> F32 { min(16 + @size.x / 68, 44) }

pub fn Sheet.pour(edit self, board: Board, ink: InkId, delay: F32 = 0) {
  @hills.push(Hill.new(edit @rng, board, @season.palette().inks[ink], delay))
}

pub fn Sheet.advance(edit self, seconds: F32) {
  for edit vine in @vines { vine.age += seconds }
  for number in 0..@hills.size {
    edit hill = @hills[number]
    sprouted = hill.pour.sprouts.size
    hill.advance(seconds)
    for route in hill.pour.sprouts[sprouted..] {
      @vines.push(Vine { hill: number, board: hill.board, ink: hill.ink, route })
    }
  }
}
