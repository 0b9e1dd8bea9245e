import ./desk { Question }
import ./helpers {
  Step, Steps, desk_of, in_window, run_for, sample, send, take_step, take_steps, tap, touch,
}
import ./rules/pour { Pour }
import ./rules/route { Route }
import ./sheet { most_hills }
import ./vine { Vine }

// ## Pouring

fn World.newest_board(self) -> Board { @sheet.hills[@sheet.hills.size - 1].board }

test "a tap puts a funnel there, whose hill is in front of its neighbors" {
  var world = sample()
  run_for(edit world, 60)
  neighbor = world.newest_board()
  tap(edit world, vec2(neighbor.spout.x + 20, 150))
  expect (world.newest_board().spout - vec2(neighbor.spout.x + 20, 150)).length() < 1
  expect world.newest_board().ground > neighbor.ground
}

test "a drag sets the hill's foot and its width" {
  var world = sample()
  world.press(in_window(vec2(500, 200)))
  world.point(in_window(vec2(850, 600)))
  world.release()
  expect world.newest_board().ground.is_near(600, 1) and world.newest_board().pitch.is_near(50, 0.1)
}

test "any drag gives a board that stands on the sheet" (x: u8, y: u8, to_x: i16, to_y: i16) {
  var world = World.new(7, each(0.02, 0.45, 1.6, 60))
  world.press(vec2(F32(x), F32(y)) / 255)
  world.point(vec2(F32(to_x), F32(to_y)) / 255)
  world.release()
  board = world.newest_board()
  expect 0 < board.spout.y < board.ground - 200 and board.ground < world.sheet.size.y
}

test "a hill that's poured on a phone held sideways is still there when it's turned back" {
  var world = World { ..World.new(7, 0.5), paints_by_itself: false }
  world.resize(2)
  world.press(vec2(0.1, 0.4))
  world.release()
  run_for(edit world, 25)
  spout = world.newest_board().spout
  world.resize(0.5)
  expect spout.x > world.gaze.view.top_left.x
  expect (world.sheet.vines[0].crown - spout).length() < 100
}

test "a touch that's called off pours nothing" {
  var world = sample()
  before = world.sheet.hills.size
  world.press(vec2(0.5, 0.5))
  world.withdraw()
  world.release()
  expect world.sheet.hills.size == before
}

test "a sheet holds only so many hills, whoever pours them" {
  var world = sample()
  for _ in 0..most_hills + 5 { tap(edit world, vec2(300, 700)) }
  run_for(edit world, 20)
  expect world.sheet.hills.size == most_hills
}

// ## The peas' draws

// The generator that the next sheet has to get from the world's, after two draws for its sun.
fn dealt_by(take rng: Rng) -> Rng {
  for _ in 0..2 { _ = rng.float() }
  random.new(rng.next())
}

fn World.has_draws_of(self, take rng: Rng) -> Bool {
  count = (@sheet.batches.max() else -1) + 1
  draws = List.filled_by(count, _ => List.filled_by(2000, _ => rng.below(268_435_456)))
  routes = @sheet.hills.map(hill => hill.pour.routes.map(route => Int(route.bits)))
  routes == @sheet.batches.map(batch => draws[batch])
}

test "the page opens on its seed's first draws, and so does the next sheet, flowers or none" {
  var bare_hills = [0; 2]
  for seed in 0..30 {
    var world = World.opening(seed, 1.6), dealt = dealt_by(random.new(seed))
    for number in 0..2 {
      expect world.serial == number and world.sheet.hills.size == 1
      run_for(edit world, 12)
      expect world.sheet.hills.size == 2 and world.clearing is none and world.has_draws_of(dealt)
      expect world.sheet.batches == [0, 1] and world.sheet.hills[0].pour.is_over()
      if world.sheet.hills[0].pour.sprouts.is_empty() { bare_hills[number] += 1 }

      dealt = dealt_by(world.rng)
      world.clear()
      run_for(edit world, 12)
    }
  }

  expect bare_hills.all(count => count > 0)
}

test "nothing that a viewer does steers a pea or loses a hill" (seed: u32, steps: Steps) {
  var desk = desk_of(World.opening(seed, 1.6)), dealt = dealt_by(random.new(seed))
  take_step(edit desk, :wait(16))
  var batches: List<Size> = [0, 1]
  for step in steps {
    before = copy desk.easel
    take_step(edit desk, step)
    world = desk.easel
    if world.serial != before.serial {
      dealt = dealt_by(before.rng)
      batches = []
    } else if step is :take_back and before.can_take_back() {
      batches.remove(before.authorship.own_hills[before.authorship.own_hills.size - 1])
    } else {
      expect world.sheet.hills.size >= before.sheet.hills.size
    }

    // No draws are passed over for later ones.
    for batch in 0..24 {
      if batches.size < world.sheet.hills.size and not batches.has(batch) { batches.push(batch) }
    }

    expect world.sheet.batches == batches and world.has_draws_of(dealt)
  }
}

fn range_painted_at(frames_a_second: Int, is_hurrying: Bool) -> Sheet {
  var world = World { ..sample(), is_hurrying }
  for _ in 0..200 * frames_a_second {
    if world.seal == 0 { world.advance(1 / F32(frames_a_second)) }
  }

  world.sheet
}

test "a seed paints the same picture at any frame rate, hurried or not" {
  (smooth, jerky) = (range_painted_at(60, false), range_painted_at(1, true))
  expect smooth.hills.size == 11 and smooth.vines.size > 0
  expect smooth.hills.map(hill => (hill.board, hill.ink, hill.pour))
    == jerky.hills.map(hill => (hill.board, hill.ink, hill.pour))
  expect smooth.vines.map(vine => (vine.route, vine.crown))
    == jerky.vines.map(vine => (vine.route, vine.crown))
}

fn rounded(at: Vec2) -> (Int, Int) {
  (at.x.round().to_int_clamped(), at.y.round().to_int_clamped())
}

test "seed 7 paints the range that it always has" {
  var world = World.opening(7, 1.6)
  run_for(edit world, 150)
  (hills, vines) = (world.sheet.hills, world.sheet.vines)
  expect hills.map(hill => hill.pour.heap[14])
    == [317, 325, 291, 311, 287, 295, 299, 304, 316, 312, 305]
  expect rounded(hills[3].board.spout) == (1193, 219)
    and rounded(hills[10].board.spout) == (471, 569)
  expect vines.map(vine => vine.hill)
    == [0, 0, 1, 1, 2, 3, 3, 3, 3, 5, 5, 7, 8, 8, 10, 10, 10, 10, 10, 10]
  expect vines.all(vine => vine.is_in_bloom())
  expect rounded(vines[3].crown) == (316, 165)
  expect rounded(vines[3].board.landing(vines[3].route)) == (-135, 701)
  expect rounded(vines[17].board.landing(vines[17].route)) == (928, 970)
}

// ## The seal

test "a finished picture is sealed, stays up while it's touched, and then makes way for the next" {
  var world = sample()
  for _ in 0..200 {
    if world.seal < 1 { run_for(edit world, 1) }
  }

  expect world.sheet.hills.size == 11 and world.sheet.is_still() and not world.awaits_fresh_sheet()
  run_for(edit world, 15)
  tap(edit world, world.sheet.vines[0].crown)
  run_for(edit world, 30)
  expect world.sheet.season == :spring and world.clearing is none

  run_for(edit world, 22)
  expect world.sheet.season == :summer and world.seal == 0
  expect world.sheet.hills.size == 1 and world.funnels().size == 1
}

test "a finished picture stays for 25 seconds, or for good if it isn't painting by itself" {
  var world = sample()
  for _ in 0..800 {
    if world.sheet.hills.size < 11 or not world.sheet.is_still() { world.advance(0.25) }
  }

  run_for(edit world, 24)
  expect world.clearing is none

  var kept = World { ..world, paints_by_itself: false }
  run_for(edit kept, 600)
  expect kept.serial == 0 and kept.clearing is none

  run_for(edit world, 1)
  expect world.clearing is not none
}

test "a seal that has begun to come down isn't left in the air when the painting is stopped" {
  var world = sample()
  for _ in 0..2000 {
    if world.seal == 0 { world.advance(0.1) }
  }

  world.paints_by_itself = false
  run_for(edit world, 5)
  expect world.seal == 1
}

test "whatever a viewer does, a sheet at rest is sealed just if its range is finished" (
  seed: u32,
  seconds: u8,
  steps: Steps,
) {
  var desk = desk_of(World.opening(seed, 1.6))
  for _ in 0..110 + seconds % 40 { take_step(edit desk, :wait(1)) }
  var once_full: Int? = none
  for step in steps {
    if desk.easel.sheet.is_full() { once_full = desk.easel.serial }
    take_step(edit desk, step)
  }

  var world = copy desk.easel
  world.paints_by_itself = false
  run_for(edit world, 45)
  hills = world.sheet.hills.size
  is_finished = hills - world.authorship.own_hills.size == 11 or hills == 24
  expect world.seal == if is_finished or once_full == world.serial { 1 } else { 0 }
}

// ## Clearing the viewer's picture

test "a picture that the viewer has painted waits for them to take a fresh sheet" {
  var world = sample()
  for number in 0..most_hills { tap(edit world, vec2(F32(number) * 60 + 100, 400)) }
  run_for(edit world, 600)
  expect world.serial == 0 and world.sheet.hills.size == most_hills and world.seal == 1
  expect world.awaits_fresh_sheet()

  take_steps(edit world, [:clear_for_good])
  run_for(edit world, 4)
  expect world.serial == 1
}

test "a sheet that the viewer has poured on goes only when they agree" (seed: u32, steps: Steps) {
  var desk = desk_of(World.opening(seed, 1.6)), theirs: Int? = none, is_asked = false
  for step in steps {
    hills = desk.easel.sheet.hills.size
    take_step(edit desk, step)
    world = desk.easel
    match step {
      :clear => is_asked = theirs is not none
      :decline | :tap(_, _) => is_asked = false
      :touch_flower(_) => if not world.sheet.vines.is_empty() { is_asked = false }
      :agree => if is_asked { (theirs, is_asked) = (none, false) }
      :clear_for_good => (theirs, is_asked) = (none, false)
      else => {}
    }

    expect desk.question == if is_asked { some(Question.clear_picture) } else { none }
    if step is not :wait(_) and world.sheet.hills.size > hills { theirs = world.serial }
  }

  // Any other sheet does make way for the next.
  last = desk.easel.serial
  if not desk.easel.paints_by_itself { send(edit desk, [:toggle_painting_by_itself]) }
  for _ in 0..220 { desk.advance(1) }
  expect if theirs is some(kept) { desk.easel.serial == kept } else { desk.easel.serial > last }
}

test "being asked and keeping the picture changes nothing, on that sheet or the next" (
  seed: u32,
  steps: Steps,
  seconds: u8,
) {
  var asked = desk_of(World.opening(seed, 1.6))
  send(edit asked, [:pour_somewhere])
  var unasked = copy asked
  for number, step in steps {
    if not asked.easel.authorship.own_hills.is_empty()
        and asked.question is none
        and asked.easel.clearing is none {
      send(edit asked, [:clear])
      take_step(edit asked, :wait(seconds % 4))
      take_step(edit unasked, :wait(seconds % 4))
      take_step(edit asked, if number % 2 == 0 { :decline } else { :tap(seconds, 128) })
    }

    take_step(edit asked, step)
    take_step(edit unasked, step)
    (one, other) = (asked.easel, unasked.easel)
    expect one.sheet.hills == other.sheet.hills and one.sheet.vines == other.sheet.vines
    expect one.gaze.replay == other.gaze.replay and one.ink == other.ink
  }

  var one = copy asked.easel.rng, other = copy unasked.easel.rng
  expect one.next() == other.next()
}

test "a press that's under way when the question comes neither pours nor answers it" {
  var desk = desk_of(sample())
  send(edit desk, [:pour_somewhere, :press(vec2(0.2, 0.7)), :clear, :release])
  expect desk.question == :clear_picture and desk.easel.authorship.own_hills.size == 1
}

// ## Taking back

// The viewer has poured so many hills at once, and the composer only its first.
fn with_pours(count: Int) -> World {
  var world = World { ..World.opening(7, 1.6), paints_by_itself: false }
  for _ in 0..count { world.pour_somewhere() }
  world
}

fn World.looks_like(self, other: World) -> Bool {
  (@sheet.hills, @sheet.vines, @ink, @gaze.replay)
    == (other.sheet.hills, other.sheet.vines, other.ink, other.gaze.replay)
}

// Each vine with its hill's peas, in place of a number that may change.
fn World.plants(self) -> List<(Pour, Vine)> {
  @sheet.vines.map(vine => (@sheet.hills[vine.hill].pour, Vine { ..vine, hill: 0 }))
}

test "taking back removes the viewer's latest hill and all that's its own, and nothing else" (
  seed: u32,
  steps: Steps,
) {
  // The viewer's hills are known here by their first peas, and go with their inks.
  var desk = desk_of(World.opening(seed, 1.6)), theirs = List<(List<Route>, InkId)>()
  for step in [Step.pour_somewhere, :wait(9), :pour_somewhere, :wait(12)]
      + steps
      + [Step.take_back] {
    (before, question) = (copy desk.easel, copy desk.question)
    expect before.can_take_back() == (before.clearing is none and not theirs.is_empty())
    take_step(edit desk, step)
    world = desk.easel
    if world.serial != before.serial {
      theirs = []
    } else if step is not :wait(_) and world.sheet.hills.size > before.sheet.hills.size {
      theirs.push((world.sheet.hills[before.sheet.hills.size].pour.routes[..4], before.ink))
    }

    if step is not :take_back { continue }
    if before.clearing is not none or theirs.is_empty() {
      expect world.looks_like(before)
      continue
    }

    (peas, ink) = theirs.remove(theirs.size - 1)
    expect world.sheet.hills == before.sheet.hills.filter(hill => hill.pour.routes[..4] != peas)
    expect world.plants() == before.plants().filter(((pour, _)) => pour.routes[..4] != peas)
    expect world.ink == ink and world.gaze.replay is none and world.holds_viewers_picture()
    expect (world.seal, world.sheet.margin, world.paints_by_itself, desk.question)
      == (before.seal, before.sheet.margin, before.paints_by_itself, question)
    expect world.composer.funnel(world.sheet) == before.composer.funnel(before.sheet)
  }
}

test "a hill that's poured again has the same peas and ink, however often it's taken back" {
  var world = World.opening(7, 1.6)
  world.pour_somewhere()
  first = copy world.sheet.hills[1]
  for _ in 0..30 {
    run_for(edit world, 1)
    world.take_back()
    world.pour_somewhere()
    again = world.sheet.hills[world.sheet.hills.size - 1]
    expect (again.pour.routes, again.ink) == (first.pour.routes, first.ink)
  }

  expect world.sheet.hills.size == 4
}

test "a slip that's taken back at once leaves the seed's own range, and it stays" {
  var world = World.opening(7, 1.6), untouched = World.opening(7, 1.6)
  tap(edit world, vec2(400, 300))
  world.take_back()
  run_for(edit world, 150)
  run_for(edit untouched, 150)
  expect world.sheet.hills == untouched.sheet.hills and world.sheet.vines == untouched.sheet.vines
  run_for(edit world, 60)
  expect world.serial == 0 and world.awaits_fresh_sheet()
}

test "the room that's made on a full sheet is the viewer's, and stays so if they fill it again" {
  var world = World { ..with_pours(23), paints_by_itself: true }
  run_for(edit world, 30)
  world.take_back()
  run_for(edit world, 60)
  expect world.sheet.hills.size == 23 and world.seal == 1
  world.pour_somewhere()
  expect world.sheet.is_full()

  for _ in 0..23 { world.take_back() }
  run_for(edit world, 150)
  expect world.sheet.hills.size == 1 and world.seal == 1
}

// Its landed peas and its open flowers.
fn World.tally(self) -> (Int, Int) {
  (@sheet.hills.sum(hill => hill.pour.landed), @sheet.vines.count(vine => vine.is_in_bloom()))
}

test "a full sheet that loses a hill as it pours is sealed, and the viewer can fill it again" {
  var world = World { ..with_pours(23), paints_by_itself: true }
  run_for(edit world, 2)
  world.take_back()
  run_for(edit world, 60)
  expect world.tally() == (46_000, 42) and world.seal == 1 and world.awaits_fresh_sheet()
  world.pour_somewhere()
  run_for(edit world, 30)
  expect world.tally() == (48_000, 43)
}

test "all the room that's made on a full sheet is the viewer's, and the next sheet paints itself" {
  var world = World { ..with_pours(23), paints_by_itself: true }
  run_for(edit world, 30)
  for _ in 0..2 { world.take_back() }
  run_for(edit world, 60)
  expect world.tally() == (44_000, 41)

  for _ in 0..21 { world.take_back() }
  run_for(edit world, 200)
  expect world.tally() == (2000, 2) and world.seal == 1 and world.paints_by_itself

  take_steps(edit world, [:clear_for_good])
  run_for(edit world, 160)
  expect world.sheet.season.title == "Blue and green" and world.tally().0 == 22_000
}

test "whatever a viewer does with a sheet that has been full, only they add to it, and it's sealed" (
  seed: u32,
  pours: u8,
  taken_back: u8,
  steps: Steps,
) {
  // Either the viewer or the composer pours its last hill.
  var world = World.opening(seed, 1.6)
  for _ in 0..23 - pours % 4 { world.pour_somewhere() }
  while not world.sheet.is_full() { run_for(edit world, 1) }
  composed = 24 - world.authorship.own_hills.size

  for _ in 0..=taken_back % 24 { world.take_back() }
  take_steps(edit world, steps.filter(step => step is not :agree | :clear_for_good))
  run_for(edit world, 45)
  expect world.sheet.hills.size - world.authorship.own_hills.size == composed and world.seal == 1
}

test "a sheet that was widened stays so" {
  var world = with_pours(0)
  world.resize(3)
  world.press(vec2(0.05, 0.4))
  world.release()
  margin = world.sheet.margin
  world.take_back()
  expect world.sheet.hills.size == 1 and world.sheet.margin == margin and margin > 0
}

test "the replays go on from the last flower, or from the luckiest if that one has gone" {
  var world = World.opening(7, 1.6)
  world.pour_somewhere()
  run_for(edit world, 70)
  for _ in 0..each(1..12) { world.replay_next() }
  last = copy world.sheet.vines[world.gaze.last_replayed else panic("one was replayed")]
  world.take_back()
  world.replay_next()
  routes = world.sheet.luckiest_first().map(vine => world.sheet.vines[vine].route)
  next = if last.hill == 1 { 0 } else { (routes.find(last.route) else panic("it stays")) + 1 }
  expect world.sheet.vines[world.gaze.replay?.vine else panic("none began")].route
    == routes[next % routes.size]
}

test "with nothing to take back, a replay goes on" {
  var world = with_pours(0)
  run_for(edit world, 20)
  world.replay_next()
  before = copy world
  world.take_back()
  expect world.looks_like(before) and world.gaze.replay is not none
}
