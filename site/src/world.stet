// All that happens, and all that a person can do. Nothing here needs a GPU: paint/ draws it.
import shading { Camera2d, vec2 }
import ./board { Board }
import ./sheet { Sheet }

// `aspect` is the window's width over its height.
pub type World { pub readonly sheet: Sheet, aspect: F32 }

pub fn World.new(seed: Int, aspect: F32) -> World {
  var sheet = Sheet.new(seed, :spring, aspect)
  sheet.pour(
    Board { spout: sheet.size * vec2(0.5, 0.15), ground: sheet.size.y * 0.8, pitch: 40 },
    0,
  )
  World { sheet, aspect }
}

pub fn World.resize(edit self, aspect: F32) { @aspect = aspect }

pub fn World.view(self) -> Camera2d { @sheet.view(@aspect) }

pub fn World.advance(edit self, seconds: F32) { @sheet.advance(seconds) }
