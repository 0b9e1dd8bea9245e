// A hill's outline, which comes from its heap and nothing else.
import shading { Vec2, fract }
import ./board { Board }
import ./hill { Hill }
import ./rules/route { middle_slot, slot_count }

// So many peas in one slot would reach the spout. The middle slot gets about 300.
const peas_to_spout: F32 = 640

// `heights` has the height of the peas in each slot.
pub data Ridge { board: Board, heights: [F32; slot_count] }

pub fn Ridge.new(hill: Hill) -> Ridge {
  var heights: [F32; slot_count] = [0; slot_count]
  for slot, count in hill.pour.heap {
    heights[slot] = F32(count) / peas_to_spout * hill.board.height()
  }

  Ridge { board: hill.board, heights }
}

fn Ridge.slot_height(self, slot: F32) -> F32 { @heights[slot.to_int_clamped(0, slot_count - 1)] }

// A Catmull-Rom curve through the top of each slot's peas.
pub fn Ridge.height_at(self, x: F32) -> F32 {
  slot = (x - @board.spout.x) / @board.pitch + middle_slot
  (left, t) = (slot.floor(), fract(slot))
  (a, b) = (@slot_height(left - 1), @slot_height(left))
  (c, d) = (@slot_height(left + 1), @slot_height(left + 2))
  max(b + 0.5 * t * (c - a + t * (2 * a - 5 * b + 4 * c - d + t * (3 * (b - c) + d - a))), 0)
}

// How far a place is below the outline.
pub fn Ridge.depth_of(self, at: Vec2) -> F32 { at.y - @board.ground + @height_at(at.x) }
