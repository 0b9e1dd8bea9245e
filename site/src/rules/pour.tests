import random

// Follows a route one peg at a time.
fn walk(route: Route) -> Int {
  var slot = 0
  for row in 0..28 {
    if route.goes_right(row) { slot += 1 }
  }

  slot
}

test "the heap and the sprouts are those of the peas that have landed" (
  seed: u32,
  steps: List<u8>,
) {
  var rng = random.new(seed)
  var pour = Pour.new(edit rng, 1500), count = 0
  for step in steps {
    count += Int(step) * 2
    pour.land_up_to(count)
  }

  down = pour.routes[..min(count, 1500)]
  var heap = List.filled(29, 0)
  for route in down { heap[walk(route)] += 1 }
  expect pour.heap == heap
  expect pour.sprouts == down.filter(route => walk(route) <= 5 or walk(route) >= 23)
  expect pour.is_over() == (count >= 1500)
}

// The middle slot expects 14,945 of them, give or take 113, and 91 should sprout, give or take 10.
test "a long pour makes a bell, with about one odd pea in 1,096" {
  var rng = random.new(2)
  var pour = Pour.new(edit rng, 100_000)
  pour.land_up_to(100_000)
  expect 14_550 < pour.heap[14] < 15_350
  for slot in 5..14 {
    expect pour.heap[slot] < pour.heap[slot + 1] and pour.heap[28 - slot] < pour.heap[27 - slot]
  }

  expect 60 < pour.sprouts.size < 125
}
