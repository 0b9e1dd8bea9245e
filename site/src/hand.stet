// The viewer's pointer, and the board that it would set up.
import shading { Vec2, abs, clamp, mix, smoothstep, vec2 }
import ./board { Board }
import ./sheet { Sheet }

const highest_spout: F32 = 85
const shortest_fall: F32 = 240

// A press is a drag only once it has moved farther than both of these. The first is for a sheet
// that's shown small, where a finger's slip is a long way on the paper, and easel.stet holds back
// any move within it. The second is the longer where the sheet is shown large.
pub const longest_slip_in_pixels = 10.0
const longest_slip_on_paper: F32 = 45

// Where a button went down, on the paper and in the window.
pub data Press { at: Vec2, uv: Vec2 }

// `pull` is how far it has moved since its `press`. The paper may slide under it, and that doesn't
// count.
pub data Hand { at: Vec2, press: Press? = none, pull: F32 = 0, seconds_still: F32 = 0 }

// From 1.0 to 0.0. A pointer that's left lying on the picture fades out of it.
pub fn Hand.presence(self) -> F32 {
  if @press is none { smoothstep(3, 2, @seconds_still) } else { 1 }
}

pub fn Hand.is_dragging(self) -> Bool { @pull > longest_slip_on_paper }

// The place that it has pressed, or else would.
pub fn Hand.target(self) -> Vec2 { @press?.at else @at }

// The spout goes where the hand is pressed, and a drag from there pulls out the foot of the hill.
pub fn Hand.board(self, sheet: Sheet) -> Board {
  start = @target()
  spout = vec2(start.x, clamp(start.y, highest_spout, sheet.ground_at(1) - shortest_fall))
  wish = if @is_dragging() { @at.y } else { ground_in_front(spout, sheet) }
  ground = clamp(wish, spout.y + shortest_fall, sheet.ground_at(1))
  pitch = if @is_dragging() {
    clamp(abs(@at.x - spout.x) / 7, 16, 70)
  } else {
    sheet.usual_pitch() * mix(1, (ground - spout.y) / sheet.usual_fall(), 0.5)
  }

  Board { spout, ground, pitch }
}

// The lower the spout, the nearer the hill, and it always stands in front of its neighbors.
fn ground_in_front(spout: Vec2, sheet: Sheet) -> F32 {
  var ground = max(spout.y + sheet.usual_fall() * 0.85, sheet.ground_at(0))
  for hill in sheet.hills {
    is_neighbor = abs(hill.board.spout.x - spout.x) < hill.board.pitch * 4
    if is_neighbor { ground = max(ground, hill.board.ground + 25) }
  }

  ground
}
