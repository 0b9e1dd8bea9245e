import random
import shading { black, vec2 }

test "the outline passes through the top of each slot's peas" (seed: u32, tenths: u8) {
  var rng = random.new(seed)
  var hill = Hill.new(edit rng, Board { spout: vec2(800, 100), ground: 740, pitch: 32 }, black)
  hill.advance(F32(tenths) / 10)

  // On a board that's 640 high, a pea adds 1.0 to its slot.
  for slot, count in hill.pour.heap {
    expect Ridge(hill).height_at(800 + F32(slot - 14) * 32).is_near(F32(count), 0.01)
  }
}
