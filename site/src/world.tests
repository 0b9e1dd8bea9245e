import ./helpers { Steps, desk_of, run_for, sample, take_step, tap }

// ## The peas' draws

// The generator that the next sheet has to get from the world's, after two draws for its sun.
fn dealt_by(take rng: Rng) -> Rng {
  for _ in 0..2 { _ = rng.float() }
  random.new(rng.next())
}

fn World.has_draws_of(self, take rng: Rng) -> Bool {
  count = (@sheet.batches.max() else -1) + 1
  draws = List.filled_by(count, _ => List.filled_by(2000, _ => rng.below(268_435_456)))
  routes = @sheet.hills.map(hill => hill.pour.routes.map(route => Int(route.bits)))
  routes == @sheet.batches.map(batch => draws[batch])
}

test "the page opens on its seed's first draws, and so does the next sheet, flowers or none" {
  var bare_hills = [0; 2]
  for seed in 0..30 {
    var world = World.opening(seed, 1.6), dealt = dealt_by(random.new(seed))
    for number in 0..2 {
      expect world.serial == number and world.sheet.hills.size == 1
      run_for(edit world, 12)
      expect world.sheet.hills.size == 2 and world.clearing is none and world.has_draws_of(dealt)
      expect world.sheet.batches == [0, 1] and world.sheet.hills[0].pour.is_over()
      if world.sheet.hills[0].pour.sprouts.is_empty() { bare_hills[number] += 1 }

      dealt = dealt_by(world.rng)
      world.clear()
      run_for(edit world, 12)
    }
  }

  expect bare_hills.all(count => count > 0)
}

test "nothing that a viewer does steers a pea, and only Z loses a hill" (seed: u32, steps: Steps) {
  var desk = desk_of(World.opening(seed, 1.6)), dealt = dealt_by(random.new(seed))
  take_step(edit desk, :wait(16))
  var batches: List<Size> = [0, 1]
  for step in steps {
    before = copy desk.easel
    take_step(edit desk, step)
    world = desk.easel
    if world.serial != before.serial {
      dealt = dealt_by(before.rng)
      batches = []
    } else if step is :take_back and before.can_take_back() {
      batches.remove(before.authorship.own_hills[before.authorship.own_hills.size - 1])
    } else {
      expect world.sheet.hills.size >= before.sheet.hills.size
    }

    // No draws are passed over for later ones.
    for batch in 0..24 {
      if batches.size < world.sheet.hills.size and not batches.has(batch) { batches.push(batch) }
    }

    expect world.sheet.batches == batches and world.has_draws_of(dealt)
  }
}

fn range_painted_at(frames_a_second: Int, is_hurrying: Bool) -> Sheet {
  var world = World { ..sample(), is_hurrying }
  for _ in 0..200 * frames_a_second {
    if world.seal == 0 { world.advance(1 / F32(frames_a_second)) }
  }

  world.sheet
}

test "a seed paints the same picture at any frame rate, hurried or not" {
  (smooth, jerky) = (range_painted_at(60, false), range_painted_at(1, true))
  expect smooth.hills.size == 11 and smooth.vines.size > 0
  expect smooth.hills.map(hill => (hill.board, hill.ink, hill.pour))
    == jerky.hills.map(hill => (hill.board, hill.ink, hill.pour))
  expect smooth.vines.map(vine => (vine.route, vine.crown))
    == jerky.vines.map(vine => (vine.route, vine.crown))
}

fn rounded(at: Vec2) -> (Int, Int) {
  (at.x.round().to_int_clamped(), at.y.round().to_int_clamped())
}

test "seed 7 paints the range that it always has" {
  var world = World.opening(7, 1.6)
  run_for(edit world, 150)
  (hills, vines) = (world.sheet.hills, world.sheet.vines)
  expect hills.map(hill => hill.pour.heap[14])
    == [317, 325, 291, 311, 287, 295, 299, 304, 316, 312, 305]
  expect rounded(hills[3].board.spout) == (1193, 219)
    and rounded(hills[10].board.spout) == (471, 569)
  expect vines.map(vine => vine.hill)
    == [0, 0, 1, 1, 2, 3, 3, 3, 3, 5, 5, 7, 8, 8, 10, 10, 10, 10, 10, 10]
  expect vines.all(vine => vine.is_in_bloom())
  expect rounded(vines[3].crown) == (316, 165)
  expect rounded(vines[3].board.landing(vines[3].route)) == (-135, 701)
  expect rounded(vines[17].board.landing(vines[17].route)) == (928, 970)
}

// ## The seal

test "a finished picture is sealed, stays up while it's touched, and then makes way for the next" {
  var world = sample()
  for _ in 0..200 {
    if world.seal < 1 { run_for(edit world, 1) }
  }

  expect world.sheet.hills.size == 11 and world.sheet.is_still() and not world.awaits_fresh_sheet()
  run_for(edit world, 15)
  tap(edit world, world.sheet.vines[0].crown)
  run_for(edit world, 30)
  expect world.sheet.season == :spring and world.clearing is none

  run_for(edit world, 22)
  expect world.sheet.season == :summer and world.seal == 0
  expect world.sheet.hills.size == 1 and world.funnels().size == 1
}

test "a finished picture stays for 25 seconds, or for good if it isn't painting by itself" {
  var world = sample()
  for _ in 0..800 {
    if world.sheet.hills.size < 11 or not world.sheet.is_still() { world.advance(0.25) }
  }

  run_for(edit world, 24)
  expect world.clearing is none

  var kept = World { ..world, paints_by_itself: false }
  run_for(edit kept, 600)
  expect kept.serial == 0 and kept.clearing is none

  run_for(edit world, 1)
  expect world.clearing is not none
}

test "a seal that has begun to come down isn't left in the air when the painting is stopped" {
  var world = sample()
  for _ in 0..2000 {
    if world.seal == 0 { world.advance(0.1) }
  }

  world.paints_by_itself = false
  run_for(edit world, 5)
  expect world.seal == 1
}

test "whatever a viewer does, a sheet at rest is sealed just if its range is finished" (
  seed: u32,
  seconds: u8,
  steps: Steps,
) {
  var desk = desk_of(World.opening(seed, 1.6))
  for _ in 0..110 + seconds % 40 { take_step(edit desk, :wait(1)) }
  var once_full: Int? = none
  for step in steps {
    if desk.easel.sheet.is_full() { once_full = desk.easel.serial }
    take_step(edit desk, step)
  }

  var world = copy desk.easel
  world.paints_by_itself = false
  run_for(edit world, 45)
  hills = world.sheet.hills.size
  is_finished = hills - world.authorship.own_hills.size == 11 or hills == 24
  expect world.seal == if is_finished or once_full == world.serial { 1 } else { 0 }
}
