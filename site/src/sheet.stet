// One sheet of paper, and the hills that have been poured on it.
import random { Rng }
import shading { Camera2d, Vec2, sqrt, vec2 }
import ./board { Board }
import ./hill { Hill }
import ./palette { InkId, Season }

// The hills are in the order that they were begun.
pub type Sheet {
  pub readonly season: Season,
  pub readonly size: Vec2,
  pub readonly sun: Vec2,
  pub readonly hills: List<Hill> = [],
  rng: Rng,
}

// A sheet is cut to the window's shape, and always has the same area.
pub fn Sheet.new(seed: Int, season: Season, aspect: F32) -> Sheet {
  var rng = random.new(seed)
  size = vec2(sqrt(aspect), 1 / sqrt(aspect)) * 1265
  sun = vec2(0.15 + F32(rng.float()) * 0.7, 0.17 + F32(rng.float()) * 0.12) * size
  Sheet { season, size, sun, rng }
}

// If the window changes shape, it shows the whole sheet, with more paper above it or beside it.
pub fn Sheet.view(self, aspect: F32) -> Camera2d {
  size = vec2(aspect, 1) * max(@size.y, @size.x / aspect)
  Camera2d { top_left: (@size - size) * vec2(0.5, 1), size }
}

pub fn Sheet.pour(edit self, board: Board, ink: InkId) {
  @hills.push(Hill.new(edit @rng, board, @season.palette().inks[ink]))
}

pub fn Sheet.advance(edit self, seconds: F32) {
  for edit hill in @hills { hill.advance(seconds) }
}
