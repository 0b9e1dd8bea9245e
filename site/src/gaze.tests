import random
import shading { vec2 }
import ./clearance { tray_pixels }
import ./helpers { Step, Steps, desk_of, run_for, sample, send, take_step, take_steps, tap, touch }
import ./paint/blossom
import ./sheet { most_hills }
import ./world { World }

// ## Touching flowers

fn finished(seed: Int) -> World {
  var world = World.new(seed, 1.6)
  run_for(edit world, 155)
  world
}

test "touching a blossom or a floret replays that vine's fall, and pours nothing" {
  var world = sample()
  run_for(edit world, 24)
  number = each(0, 1)
  vine = copy world.sheet.vines[number]
  hills = world.sheet.hills.size
  tap(edit world, each(vine.crown, vine.florets()[0].center))
  expect world.gaze.replay?.vine == number and world.sheet.hills.size == hills
  expect world.gaze.replay?.pea(vine) == vine.board.spout

  run_for(edit world, 10)
  expect world.gaze.replay?.pea(vine) == vine.board.landing(vine.route)
  run_for(edit world, 6)
  expect world.gaze.replay is none and world.gaze.view.size.x.is_near(1600, 1)
}

test "of two florets in one place, a touch replays the one on top" {
  var world = finished(7)
  [under, over] =
    [5, 6].map(vine => world.sheet.vines[vine].florets()[0].center) else panic("there are two")
  expect (under - over).length() < 1
  touch(edit world, over)
  expect world.gaze.replay?.vine == 6
}

test "touching the end of a great blossom's plume replays it, and pours nothing" {
  var world = finished(2)
  marks = blossom.marks(world.sheet.vines[1], world.sheet.season.palette())
  plume = marks.min_by(mark => mark.span.y) else panic("a blossom has marks")
  touch(edit world, plume.base + plume.span)
  expect world.gaze.replay?.vine == 1 and world.sheet.hills.size == 11
}

test "a floret that a replay brings out from behind a hill can be touched" {
  var world = finished(2)
  touch(edit world, world.sheet.vines[1].crown)
  run_for(edit world, 3)
  touch(edit world, world.sheet.vines[1].florets()[16].center)
  expect world.gaze.replay == Replay { vine: 1, presence: 1 }
}

test "a blossom can't be touched before it opens" {
  var world = sample()
  while world.sheet.vines.is_empty() { run_for(edit world, 1) }
  expect flower_at(world.sheet, world.sheet.vines[0].crown) is none
}

test "a touch elsewhere ends a replay, and pours nothing" {
  var world = sample()
  run_for(edit world, 24)
  tap(edit world, world.sheet.vines[0].crown)
  run_for(edit world, 2)
  tap(edit world, vec2(100, 900))
  run_for(edit world, 1)
  expect world.gaze.replay is none and world.authorship.own_hills.is_empty()
}

test "touching a flower while the view draws back from a replay pours nothing" {
  var world = finished(7)
  touch(edit world, world.sheet.vines[3].crown)
  run_for(edit world, 3)
  world.end_replay()
  world.advance(0.35)

  uv = (world.sheet.vines[3].crown - world.gaze.view.top_left) / world.gaze.view.size
  world.press(uv)
  world.advance(0.3)
  world.point(uv + vec2(0.001, 0))
  world.release()
  expect world.sheet.hills.size == 11 and world.gaze.replay?.vine == 3
}

test "replaying the next fall goes through every flower, the unlikeliest first" {
  var world = sample()
  run_for(edit world, 70)
  var shown = List<Size>()
  for _ in 0..world.sheet.vines.count(vine => vine.is_in_bloom()) {
    world.replay_next()
    shown.push(world.gaze.replay?.vine else panic("no replay began"))
  }

  strays = shown.map(vine => world.sheet.vines[vine].route.stray())
  expect strays[0] == 10
    and strays == strays.sorted().reversed()
    and Set.of(shown).size == shown.size
}

test "a finger that trembles does what a steady one would, however the view moves under it" (
  seed: u32,
  x: u8,
  y: u8,
  before: Steps,
  meanwhile: Step,
) {
  var steady = desk_of(World.opening(seed, 1.6))
  take_step(edit steady, :wait(30))
  for step in before { take_step(edit steady, step) }
  uv = vec2(F32(x), F32(y)) / 255
  send(edit steady, [:press(uv)])
  take_step(edit steady, meanwhile)
  steady.advance(0.7)

  var trembling = copy steady
  send(edit trembling, [:point(uv + vec2(0.001, 0)), :release])
  send(edit steady, [:release])
  expect trembling.easel.gaze.replay == steady.easel.gaze.replay
  expect trembling.easel.sheet.hills.map(hill => hill.board)
    == steady.easel.sheet.hills.map(hill => hill.board)
}

// ## What the window shows

fn World.shows(self, at: Vec2) -> Bool {
  uv = (at - @gaze.view.top_left) / @gaze.view.size
  -0.001 <= uv.x <= 1.001 and 0 <= uv.y <= 1
}

test "whatever a viewer does, a window of any shape shows every funnel and blossom" (
  seed: u32,
  first_width: u8,
  steps: Steps,
) {
  var world = World.opening(seed, (F32(first_width) + 1) / 64)
  take_steps(edit world, steps)
  world.end_replay()
  run_for(edit world, 16)
  for aspect in [F32(0.3), 1, 4] {
    world.resize(aspect)
    expect world.sheet.hills.all(hill => world.shows(hill.board.spout))
    expect world.sheet.vines.all(vine => world.shows(vine.crown))
  }

  // The first blossom has only the paper's edges and foot to keep clear of, and the title, which is
  // 390 by 110.
  if world.sheet.vines.first() is some(vine) {
    detour: F32 = if vine.board.spout.y < 110 + vine.reach() * 2 { 390 } else { 100 }
    expect (vine.crown - vine.board.spout).length() < vine.reach() * 2 + detour
  }
}

// The window is 800 by 390, and the tray is under its middle.
test "on a small screen, blossoms that crowd a low funnel stay out from under the tray" {
  var world = World.new(2, 800.0 / 390)
  world.paints_by_itself = false
  for _ in 0..12 {
    world.press(vec2(0.5, 0.8))
    world.release()
  }

  run_for(edit world, 25)
  expect world.sheet.vines.size > 12
  for vine in world.sheet.vines {
    expect vine.crown.y / world.gaze.view.size.y * 390 < 390 - tray_pixels
  }
}

const windows = [vec2(800, 390), vec2(390, 800), vec2(640, 360), vec2(1600, 1000)]

test "no blossom's middle is behind the tray, however the window has changed" (
  seed: u32,
  x: u8,
  y: u8,
) {
  var rng = random.new(seed)
  [first, second] = rng.sample(windows, 2) else panic("there are two")
  var world = World.new(seed, first.x / first.y)
  world.resize(second.x / second.y)
  for _ in 0..most_hills {
    world.press(vec2(F32(x), F32(y)) / 255)
    world.release()
  }

  run_for(edit world, 15)
  for window in windows {
    world.resize(window.x / window.y)
    for vine in world.sheet.vines {
      expect (vine.crown.y - world.gaze.view.top_left.y) / world.gaze.view.size.y * window.y
        < window.y - tray_pixels
    }
  }
}

// In a window of 640 by 360, the tray covers x from 70 to 570.
test "on a phone held sideways, a replayed pea doesn't land behind the tray" {
  var world = World.opening(7, 640.0 / 360)
  run_for(edit world, 20)
  world.replay_next()
  run_for(edit world, 10)
  replay = world.gaze.replay else panic("a flower is open")
  pea = replay.pea(world.sheet.vines[replay.vine])
  pixel = (pea - world.gaze.view.top_left) / world.gaze.view.size * vec2(640, 360)
  expect pixel.y < 360 - tray_pixels or not (70 < pixel.x < 570)
}

// A browser's own bars leave a phone's window as low as 300, or 500 if it's upright.
const replay_windows = [
  vec2(320, 500),
  vec2(360, 640),
  vec2(375, 553),
  vec2(390, 800),
  vec2(568, 320),
  vec2(640, 360),
  vec2(844, 300),
  vec2(640, 420),
  vec2(768, 1024),
  vec2(1600, 1000),
  vec2(3440, 1440),
]

test "whatever a viewer has done, each replay shows its landing, clear of the tray" (
  seed: u32,
  steps: Steps,
) {
  var rng = random.new(seed)
  [first, window] = rng.sample(replay_windows, 2) else panic("there are two")
  var world = World.opening(seed, first.x / first.y)
  take_steps(edit world, steps)
  world.end_replay()
  run_for(edit world, 5)
  world.pour_somewhere()
  run_for(edit world, 25)
  world.resize(window.x / window.y)

  // The narrowest windows have room to spare.
  foot: F32 = if window.x < 390 { tray_pixels + 40 } else { tray_pixels }
  for _ in world.sheet.luckiest_first() {
    world.replay_next()
    run_for(edit world, 9)
    vine = world.sheet.vines[world.gaze.replay?.vine else panic("no replay began")]
    expect world.gaze.replay?.pea(vine) == vine.board.landing(vine.route)
    pixel =
      (vine.board.landing(vine.route) - world.gaze.view.top_left) / world.gaze.view.size * window
    expect 5 < pixel.x < window.x - 5 and 5 < pixel.y < window.y - foot - 5
  }
}
