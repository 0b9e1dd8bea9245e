import ../helpers { Step, Steps, desk_of, in_window, run_for, sample, take_step, take_steps, tap }
import ../rules/pour { Pour }
import ../rules/route { Route }
import ../sheet { most_hills }
import ../vine { Vine }

fn World.newest_board(self) -> Board { @sheet.hills[@sheet.hills.size - 1].board }

test "a tap puts a funnel there, whose hill is in front of its neighbors" {
  var world = sample()
  run_for(edit world, 60)
  neighbor = world.newest_board()
  tap(edit world, vec2(neighbor.spout.x + 20, 150))
  expect (world.newest_board().spout - vec2(neighbor.spout.x + 20, 150)).length() < 1
  expect world.newest_board().ground > neighbor.ground
}

test "a drag sets the hill's foot and its width" {
  var world = sample()
  world.press(in_window(vec2(500, 200)))
  world.point(in_window(vec2(850, 600)))
  world.release()
  expect world.newest_board().ground.is_near(600, 1) and world.newest_board().pitch.is_near(50, 0.1)
}

test "any drag gives a board that stands on the sheet" (x: u8, y: u8, to_x: i16, to_y: i16) {
  var world = World.new(7, each(0.02, 0.45, 1.6, 60))
  world.press(vec2(F32(x), F32(y)) / 255)
  world.point(vec2(F32(to_x), F32(to_y)) / 255)
  world.release()
  board = world.newest_board()
  expect 0 < board.spout.y < board.ground - 200 and board.ground < world.sheet.size.y
}

test "a hill that's poured on a phone held sideways is still there when it's turned back" {
  var world = World { ..World.new(7, 0.5), paints_by_itself: false }
  world.resize(2)
  world.press(vec2(0.1, 0.4))
  world.release()
  run_for(edit world, 25)
  spout = world.newest_board().spout
  world.resize(0.5)
  expect spout.x > world.gaze.view.top_left.x
  expect (world.sheet.vines[0].crown - spout).length() < 100
}

test "a touch that's called off pours nothing" {
  var world = sample()
  before = world.sheet.hills.size
  world.press(vec2(0.5, 0.5))
  world.withdraw()
  world.release()
  expect world.sheet.hills.size == before
}

test "a sheet holds only so many hills, whoever pours them" {
  var world = sample()
  for _ in 0..most_hills + 5 { tap(edit world, vec2(300, 700)) }
  run_for(edit world, 20)
  expect world.sheet.hills.size == most_hills
}

// ## Taking back

// The viewer has poured so many hills at once, and the composer only its first.
fn with_pours(count: Int) -> World {
  var world = World { ..World.opening(7, 1.6), paints_by_itself: false }
  for _ in 0..count { world.pour_somewhere() }
  world
}

fn World.looks_like(self, other: World) -> Bool {
  (@sheet.hills, @sheet.vines, @ink, @gaze.replay)
    == (other.sheet.hills, other.sheet.vines, other.ink, other.gaze.replay)
}

// Each vine with its hill's peas, in place of a number that may change.
fn World.plants(self) -> List<(Pour, Vine)> {
  @sheet.vines.map(vine => (@sheet.hills[vine.hill].pour, Vine { ..vine, hill: 0 }))
}

test "taking back removes the viewer's latest hill and all that's its own, and nothing else" (
  seed: u32,
  steps: Steps,
) {
  // The viewer's hills are known here by their first peas, and go with their inks.
  var desk = desk_of(World.opening(seed, 1.6)), theirs = List<(List<Route>, InkId)>()
  for step in [Step.pour_somewhere, :wait(9), :pour_somewhere, :wait(12)]
      + steps
      + [Step.take_back] {
    (before, question) = (copy desk.easel, copy desk.question)
    expect before.can_take_back() == (before.clearing is none and not theirs.is_empty())
    take_step(edit desk, step)
    world = desk.easel
    if world.serial != before.serial {
      theirs = []
    } else if step is not :wait(_) and world.sheet.hills.size > before.sheet.hills.size {
      theirs.push((world.sheet.hills[before.sheet.hills.size].pour.routes[..4], before.ink))
    }

    if step is not :take_back { continue }
    if before.clearing is not none or theirs.is_empty() {
      expect world.looks_like(before)
      continue
    }

    (peas, ink) = theirs.remove(theirs.size - 1)
    expect world.sheet.hills == before.sheet.hills.filter(hill => hill.pour.routes[..4] != peas)
    expect world.plants() == before.plants().filter(((pour, _)) => pour.routes[..4] != peas)
    expect world.ink == ink and world.gaze.replay is none and world.holds_viewers_picture()
    expect (world.seal, world.sheet.margin, world.paints_by_itself, desk.question)
      == (before.seal, before.sheet.margin, before.paints_by_itself, question)
    expect world.composer.funnel(world.sheet) == before.composer.funnel(before.sheet)
  }
}

test "a hill that's poured again at once has the same peas and ink, however often it's taken back" {
  var world = World.opening(7, 1.6)
  world.pour_somewhere()
  first = copy world.sheet.hills[1]
  for _ in 0..30 {
    run_for(edit world, 1)
    world.take_back()
    world.pour_somewhere()
    again = world.sheet.hills[world.sheet.hills.size - 1]
    expect (again.pour.routes, again.ink) == (first.pour.routes, first.ink)
  }

  expect world.sheet.hills.size == 4
}

test "a slip that's taken back at once leaves the seed's own range, and it stays" {
  var world = World.opening(7, 1.6), untouched = World.opening(7, 1.6)
  tap(edit world, vec2(400, 300))
  world.take_back()
  run_for(edit world, 150)
  run_for(edit untouched, 150)
  expect world.sheet.hills == untouched.sheet.hills and world.sheet.vines == untouched.sheet.vines
  run_for(edit world, 60)
  expect world.serial == 0 and world.awaits_fresh_sheet()
}

test "the room that's made on a full sheet is the viewer's, and stays so if they fill it again" {
  var world = World { ..with_pours(23), paints_by_itself: true }
  run_for(edit world, 30)
  world.take_back()
  run_for(edit world, 60)
  expect world.sheet.hills.size == 23 and world.seal == 1
  world.pour_somewhere()
  expect world.sheet.is_full()

  for _ in 0..23 { world.take_back() }
  run_for(edit world, 150)
  expect world.sheet.hills.size == 1 and world.seal == 1
}

// Its landed peas and its open flowers.
fn World.tally(self) -> (Int, Int) {
  (@sheet.hills.sum(hill => hill.pour.landed), @sheet.vines.count(vine => vine.is_in_bloom()))
}

test "a full sheet that loses a hill as it pours is sealed, and the viewer can fill it again" {
  var world = World { ..with_pours(23), paints_by_itself: true }
  run_for(edit world, 2)
  world.take_back()
  run_for(edit world, 60)
  expect world.tally() == (46_000, 42) and world.seal == 1 and world.awaits_fresh_sheet()
  world.pour_somewhere()
  run_for(edit world, 30)
  expect world.tally() == (48_000, 43)
}

test "all the room that's made on a full sheet is the viewer's, and the next sheet paints itself" {
  var world = World { ..with_pours(23), paints_by_itself: true }
  run_for(edit world, 30)
  for _ in 0..2 { world.take_back() }
  run_for(edit world, 60)
  expect world.tally() == (44_000, 41)

  for _ in 0..21 { world.take_back() }
  run_for(edit world, 200)
  expect world.tally() == (2000, 2) and world.seal == 1 and world.paints_by_itself

  take_steps(edit world, [:clear_for_good])
  run_for(edit world, 160)
  expect world.sheet.season.title == "Blue and green" and world.tally().0 == 22_000
}

test "whatever a viewer does with a sheet that has been full, only they add to it, and it's sealed" (
  seed: u32,
  pours: u8,
  taken_back: u8,
  steps: Steps,
) {
  // Either the viewer or the composer pours its last hill.
  var world = World.opening(seed, 1.6)
  for _ in 0..23 - pours % 4 { world.pour_somewhere() }
  while not world.sheet.is_full() { run_for(edit world, 1) }
  composed = 24 - world.authorship.own_hills.size

  for _ in 0..=taken_back % 24 { world.take_back() }
  take_steps(edit world, steps.filter(step => step is not :agree | :clear_for_good))
  run_for(edit world, 45)
  expect world.sheet.hills.size - world.authorship.own_hills.size == composed and world.seal == 1
}

test "a sheet that was widened stays so" {
  var world = with_pours(0)
  world.resize(3)
  world.press(vec2(0.05, 0.4))
  world.release()
  margin = world.sheet.margin
  world.take_back()
  expect world.sheet.hills.size == 1 and world.sheet.margin == margin and margin > 0
}

test "the replays go on from the last flower, or from the luckiest if that one has gone" {
  var world = World.opening(7, 1.6)
  world.pour_somewhere()
  run_for(edit world, 70)
  for _ in 0..each(1..12) { world.replay_next() }
  last = copy world.sheet.vines[world.gaze.last_replayed else panic("one was replayed")]
  world.take_back()
  world.replay_next()
  routes = world.sheet.luckiest_first().map(vine => world.sheet.vines[vine].route)
  next = if last.hill == 1 { 0 } else { (routes.find(last.route) else panic("it stays")) + 1 }
  expect world.sheet.vines[world.gaze.replay?.vine else panic("none began")].route
    == routes[next % routes.size]
}

test "with nothing to take back, a replay goes on" {
  var world = with_pours(0)
  run_for(edit world, 20)
  world.replay_next()
  before = copy world
  world.take_back()
  expect world.looks_like(before) and world.gaze.replay is not none
}
