expect one_in(0) == 1
expect one_in(8) == 268
expect one_in(9) == 1096
expect one_in(10) == 5555
expect one_in(11) == 36_442
expect one_in(12) == 329_773
expect one_in(13) == 4_628_197
expect one_in(14) == 134_217_728

test "the odds agree with following every route down, a row at a time" {
  stray = each(0..=14)
  var reaching: List<Int> = [1]
  for _ in 0..rows {
    var below = List.filled(reaching.size + 1, 0)
    for peg, count in reaching {
      below[peg] += count
      below[peg + 1] += count
    }

    reaching = below
  }

  nearer = if stray == 0 { 0 } else { reaching[15 - stray..14 + stray].sum() }
  expect routes_as_far[stray] == reaching.sum() - nearer
}

test "a pea is odd once 23 of its 28 bounces go the same way" {
  odd_slots = [0, 1, 2, 3, 4, 5, 23, 24, 25, 26, 27, 28]
  for slot in 0..slot_count {
    expect is_odd(Route { bits: (u32(1) << slot) - 1 }) == odd_slots.has(slot)
  }
}
