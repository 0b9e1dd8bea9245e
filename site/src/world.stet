// All that happens, and all that a person can do. Nothing here needs a GPU: paint/ draws it.
import random
import shading { Camera2d, Vec2, smoothstep }
import ./board { Board }
import ./composer { Composer }
import ./funnel { Funnel }
import ./hand { Hand }
import ./hill { pour_seconds }
import ./palette { InkId, ink_count }
import ./sheet { Sheet }

// `aspect` is the window's width over its height. `ink` is what the viewer will pour next, and
// `placed` has the numbers of the hills that they've poured.
pub type World {
  pub readonly sheet: Sheet,
  pub ink: InkId = 3,
  composer: Composer,
  hand: Hand? = none,
  placed: List<Size> = [],
  aspect: F32,
}

pub fn World.new(seed: Int, aspect: F32) -> World {
  var rng = random.new(seed)
  sheet = Sheet.new(edit rng, :spring, aspect)
  World { composer: Composer.new(edit rng, sheet), sheet, aspect }
}

pub fn World.resize(edit self, aspect: F32) { @aspect = aspect }

pub fn World.view(self) -> Camera2d { @sheet.view(@aspect) }

pub fn World.advance(edit self, seconds: F32) {
  @sheet.advance(seconds)
  @composer.advance(edit @sheet, seconds)
}

// ## The pointer

// `uv` runs from (0, 0) to (1, 1) across the window.
fn World.on_paper(self, uv: Vec2) -> Vec2 { @view().top_left + uv * @view().size }

pub fn World.point(edit self, uv: Vec2) {
  @hand = Hand { at: @on_paper(uv), pressed_at: @hand?.pressed_at }
}

pub fn World.press(edit self, uv: Vec2) {
  @hand = Hand { at: @on_paper(uv), pressed_at: @on_paper(uv) }
}

pub fn World.withdraw(edit self) { @hand = none }

pub fn World.release(edit self) {
  hand = @hand.take() else return
  if hand.pressed_at is none { return }
  @place_funnel(hand.board(@sheet))
}

fn World.place_funnel(edit self, board: Board) {
  number = @sheet.pour(board, @ink, delay: 0.4) else return
  @placed.push(number)
  @ink = (@ink + 1) % ink_count
}

// ## What's on show

// The board that the viewer would set up, if they let go now.
pub fn World.preview(self) -> Board? {
  if @sheet.is_full() { none } else { @hand?.board(@sheet) }
}

pub fn World.funnels(self) -> List<Funnel> {
  var funnels = @placed.map(number => {
    hill = @sheet.hills[number]
    Funnel { ..hill.funnel(), opacity: smoothstep(1, 0, hill.age - pour_seconds) }
  })

  if @composer.funnel(@sheet) is some(funnel) { funnels.push(funnel) }
  if @preview() is some(board) {
    funnels.push(Funnel {
      spout: board.spout,
      ink: @sheet.season.palette().inks[@ink],
      opacity: 0.6,
    })
  }

  funnels.filter(funnel => funnel.opacity > 0)
}
