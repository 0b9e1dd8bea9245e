import random
import shading { black, vec2 }

test "the outline passes through the top of each slot's peas" (seed: u32, tenths: u8) {
  var rng = random.new(seed)
  var hill = Hill.new(edit rng, Board { spout: vec2(800, 100), ground: 740, pitch: 32 }, black)
  hill.advance(F32(tenths) / 10)

  // On a board that's 640 high, a pea adds 1.0 to its slot.
  for slot, count in hill.pour.heap {
    expect Ridge(hill).height_at(800 + F32(slot - 14) * 32).is_near(F32(count), 0.01)
  }
}

// The outline in peas, a share `t` of the way from one slot to the next. It's the cubic that joins
// their counts, and slopes at each as the line between that slot's neighbors does.
fn plain_outline(heap: [Size], slot: Int, t: F64) -> F64 {
  [before, from, to, after] =
    [-1, 0, 1, 2].map(step => F64(heap[(slot + step).clamp(0, 28)])) else panic("there are four")
  eased = t * t * (3 - 2 * t)
  bow = t * (1 - t) * ((1 - t) * (to - before) - t * (after - from)) / 2
  max(from + (to - from) * eased + bow, 0)
}

test "between the slots too, the outline is the heap's, on any board" (
  seed: u32,
  tenths: u8,
  shift: u8,
  fall: u8,
  width: u8,
) {
  (x, height, pitch) = (F32(shift) * 6, 240 + F32(fall) * 4, 16 + F32(width) / 4)
  var rng = random.new(seed)
  var hill = Hill.new(edit rng, Board { spout: vec2(x, 100), ground: 100 + height, pitch }, black)
  hill.advance(3.4 + F32(tenths) / 10)
  ridge = Ridge(hill)

  // This runs from the outer edge of one end slot to that of the other.
  for sixteenths in -8..=28 * 16 + 8 {
    peas = ridge.height_at(x + (F32(sixteenths) / 16 - 14) * pitch) / height * 640
    wanted =
      plain_outline(hill.pour.heap, sixteenths.floor_div(16), F64(sixteenths.floor_mod(16)) / 16)
    expect F64(peas).is_near(wanted, 0.01)
  }
}

// The tests below hold for any fair curve. Here the slots are 16 wide, and the first is at x = 0.
fn ridge_of(peas_in: fn(Int) -> Int) -> Ridge {
  var heights: [F32; 29] = [0; 29]
  for slot in 0..29 { heights[slot] = F32(peas_in(slot)) }
  Ridge { board: Board { spout: vec2(14 * 16, 100), ground: 740, pitch: 16 }, heights }
}

test "a level or evenly sloping heap has a straight outline" (first: u8, rise: u8) {
  ridge = ridge_of(slot => Int(first) + slot * rise)
  for x in 16..=27 * 16 {
    height = F32(first) + F32(x) / 16 * F32(rise)
    expect ridge.height_at(F32(x)).is_near(height, 0.01)
    expect ridge.depth_of(vec2(F32(x), 745 - height)).is_near(5, 0.01)
  }
}

test "peas in one slot raise the outline only as far as the next, and never above their top" {
  full = each(0..29)
  ridge = ridge_of(slot => if slot == full { 100 } else { 0 })
  for x in 0..=28 * 16 {
    height = ridge.height_at(F32(x))
    expect if (x - full * 16).abs() < 16 { 0 < height <= 100 } else { height == 0 }
  }
}

// The curve can't dip below the ground beside a lone pea, which adds a little.
test "the area under the outline is that of the 2,000 peas" (seed: u32) {
  var rng = random.new(seed)
  var hill = Hill.new(edit rng, Board { spout: vec2(800, 100), ground: 740, pitch: 32 }, black)
  hill.advance(20)
  ridge = Ridge(hill)
  area = List.filled_by(29 * 32, x => ridge.height_at(F32(x) + 336.5)).sum() / 32
  expect area.is_near(2000, 2)
}
