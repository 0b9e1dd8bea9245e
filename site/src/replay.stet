// One lucky fall, shown again in slow motion.
import shading { Camera2d, Vec2, saturate, vec2 }
import ./board { spout_depth }
import ./clearance { close_up_foot }
import ./pea { depth_after, fall_seconds, rows_a_second }
import ./rules/route { Bounces, rows }
import ./vine { Vine }

const waiting_seconds: F32 = 1
const slowness: F32 = 2.3
const lingering_seconds: F32 = 3.5

// `vine` is its number on the sheet. `presence` rises to 1.0, and falls back to 0.0 at the end.
pub data Replay { vine: Size, age: F32 = 0, presence: F32 = 0, is_leaving: Bool = false }

pub fn Replay.advance(edit self, seconds: F32) {
  @age += seconds
  if @age > waiting_seconds + fall_seconds * slowness + lingering_seconds { @is_leaving = true }
  @presence = saturate(@presence + seconds * (if @is_leaving { -1.6 } else { 1.6 }))
}

pub fn Replay.is_over(self) -> Bool { @is_leaving and @presence == 0 }

fn Replay.depth(self) -> F32 { depth_after(max(@age - waiting_seconds, 0) / slowness) }

// A replay's age when its pea passes this depth among the pegs.
pub fn passing_age(depth: F32) -> F32 {
  waiting_seconds + (depth - spout_depth) / rows_a_second * slowness
}

// How many pegs the pea has struck so far.
pub fn Replay.bounces(self) -> Bounces { (@depth() + 1).to_int_clamped(0, rows) }

pub fn Replay.pea(self, vine: Vine) -> Vec2 {
  at = vine.place(@depth())
  vec2(at.x, min(at.y, vine.board.ground))
}

// A closer view of the whole plant, in a window of this shape.
pub fn close_up(vine: Vine, aspect: F32) -> Camera2d {
  (root, funnel) = (vine.board.landing(vine.route), vine.board.spout - vec2(0, 70))
  low = root.min(funnel).min(vine.crown - vine.radius() * 1.6)
  high = root.max(funnel).max(vine.crown + vine.radius() * 1.6)

  // The tray is below the plant, and in a narrow window the caption is above it.
  above: F32 = if aspect < 1.2 { 0.19 } else { 0.06 }
  below = close_up_foot(aspect)
  height = max((high.y - low.y) / (1 - above - below), (high.x - low.x) * 1.25 / aspect)
  size = vec2(aspect, 1) * height
  Camera2d { top_left: low.mix(high, 0.5) - size * vec2(1, 1 + above - below) / 2, size }
}
