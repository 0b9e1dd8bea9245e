// All that happens, and all that a person can do. Nothing here needs a GPU: paint/ draws it.
import random
import shading { Camera2d }
import ./composer { Composer }
import ./funnel { Funnel }
import ./sheet { Sheet }

// `aspect` is the window's width over its height.
pub type World { pub readonly sheet: Sheet, composer: Composer, aspect: F32 }

pub fn World.new(seed: Int, aspect: F32) -> World {
  var rng = random.new(seed)
  sheet = Sheet.new(edit rng, :spring, aspect)
  World { composer: Composer.new(edit rng, sheet), sheet, aspect }
}

pub fn World.resize(edit self, aspect: F32) { @aspect = aspect }

pub fn World.view(self) -> Camera2d { @sheet.view(@aspect) }

pub fn World.advance(edit self, seconds: F32) {
  @sheet.advance(seconds)
  @composer.advance(edit @sheet, seconds)
}

pub fn World.funnels(self) -> List<Funnel> {
  var funnels = List<Funnel>()
  if @composer.funnel(@sheet) is some(funnel) { funnels.push(funnel) }
  funnels
}
