// Where one funnel's pegs stand on the paper.
//
// A place on a board is so many slots `across` from the funnel, at a `depth` that counts rows from
// the top peg. A place on the paper is a Vec2, with y running down. A window is some 1,000 high.
import shading { Quad, Vec2, exp, vec2 }
import ./rules/route { Bounces, Route, middle_slot, slot_count }

pub const spout_depth: F32 = -1.5
pub const floor_depth: F32 = 50

// `ground` is the y of the line that the peas land on, and `pitch` is the width of a slot.
pub data Board { spout: Vec2, ground: F32, pitch: F32 }

pub fn Board.height(self) -> F32 { @ground - @spout.y }

pub fn Board.row_height(self) -> F32 { @height() / (floor_depth - spout_depth) }

// How large to draw its peas, leaves and flowers. It's about 1.0 for a board in the foreground.
pub fn Board.scale(self) -> F32 { (@pitch * @row_height()).sqrt() / 20 }

// The rows spread apart toward either side, and so droop like an umbrella. That leaves room for the
// heap in the middle, and brings the outer pegs down near the ground, where the vines start.
fn Board.row_height_at(self, across: F32) -> F32 {
  outward = across.abs() / 8
  @row_height() * (1.67 - 0.67 * exp(-outward * outward * outward.sqrt()))
}

pub fn Board.place(self, across: F32, depth: F32) -> Vec2 {
  @spout + vec2(across * @pitch, (depth - spout_depth) * @row_height_at(across))
}

// The reverse of `place`.
pub fn Board.locate(self, at: Vec2) -> (F32, F32) {
  across = (at.x - @spout.x) / @pitch
  (across, (at.y - @spout.y) / @row_height_at(across) + spout_depth)
}

// Where a route has brought its pea after so many bounces.
pub fn Board.corner(self, route: Route, bounces: Bounces) -> Vec2 {
  @place(F32(route.drift(bounces)) / 2, F32(bounces))
}

pub fn Board.landing(self, route: Route) -> Vec2 {
  vec2(@spout.x + F32(route.slot() - middle_slot) * @pitch, @ground)
}

// The band of paper from `top` to `bottom` that all the slots lie under.
pub fn Board.band(self, top: F32, bottom: F32) -> Quad {
  Quad.rectangle(vec2(@spout.x, (top + bottom) / 2), vec2(slot_count * @pitch, bottom - top), 0)
}
