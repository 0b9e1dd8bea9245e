import ./sheet { most_hills }

// The paper is 1,600 by 1,000.
fn sample() -> World { World.new(7, 1.6) }

fn in_window(at: Vec2) -> Vec2 { at / vec2(1600, 1000) }

fn World.tap(edit self, at: Vec2) {
  @press(in_window(at))
  @release()
}

fn World.run_for(edit self, seconds: Int) {
  for _ in 0..seconds * 4 { @advance(0.25) }
}

fn World.newest_board(self) -> Board { @sheet.hills[@sheet.hills.size - 1].board }

test "a tap puts a funnel there, whose hill is in front of its neighbors" {
  var world = sample()
  world.run_for(60)
  neighbor = world.newest_board()
  world.tap(vec2(neighbor.spout.x + 20, 150))
  expect (world.newest_board().spout - vec2(neighbor.spout.x + 20, 150)).length() < 1
  expect world.newest_board().ground > neighbor.ground
}

test "a drag sets the hill's foot and its width" {
  var world = sample()
  world.press(in_window(vec2(500, 200)))
  world.point(in_window(vec2(850, 600)))
  world.release()
  expect world.newest_board().ground.is_near(600, 1) and world.newest_board().pitch.is_near(50, 0.1)
}

test "any drag gives a board that stands on the sheet" (x: u8, y: u8, to_x: i16, to_y: i16) {
  var world = World.new(7, each(0.02, 0.45, 1.6, 60))
  world.press(vec2(F32(x), F32(y)) / 255)
  world.point(vec2(F32(to_x), F32(to_y)) / 255)
  world.release()
  board = world.newest_board()
  expect 0 < board.spout.y < board.ground - 200 and board.ground < world.sheet.size.y
}

test "a touch that's called off pours nothing" {
  var world = sample()
  before = world.sheet.hills.size
  world.press(vec2(0.5, 0.5))
  world.withdraw()
  world.release()
  expect world.sheet.hills.size == before
}

test "a sheet holds only so many hills, whoever pours them" {
  var world = sample()
  for _ in 0..most_hills + 5 { world.tap(vec2(300, 700)) }
  world.run_for(20)
  expect world.sheet.hills.size == most_hills
}

test "touching a blossom or a floret replays that vine's fall, and pours nothing" {
  var world = sample()
  world.run_for(24)
  number = each(0, 1)
  vine = copy world.sheet.vines[number]
  hills = world.sheet.hills.size
  world.tap(each(vine.crown, vine.florets()[0].center))
  expect world.replay?.vine == number and world.sheet.hills.size == hills
  expect world.replay?.pea(vine) == vine.board.spout

  world.run_for(10)
  expect world.replay?.pea(vine) == vine.board.landing(vine.route)
  world.run_for(6)
  expect world.replay is none and world.view.size.x.is_near(1600, 1)
}

test "a blossom can't be touched before it opens" {
  var world = sample()
  while world.sheet.vines.is_empty() { world.run_for(1) }
  expect flower_at(world.sheet, world.sheet.vines[0].crown) is none
}

test "a touch elsewhere ends a replay, and pours nothing" {
  var world = sample()
  world.run_for(24)
  world.tap(world.sheet.vines[0].crown)
  world.run_for(2)
  world.tap(vec2(100, 900))
  world.run_for(1)
  expect world.replay is none and world.placed.is_empty()
}

test "a finished picture is sealed, stays up while it's touched, and then makes way for the next" {
  var world = sample()
  for _ in 0..200 {
    if world.seal < 1 { world.run_for(1) }
  }

  expect world.sheet.hills.size == 11 and world.sheet.is_still()
  world.run_for(15)
  world.tap(vec2(100, 900))
  world.run_for(30)
  expect world.sheet.season == :spring and world.clearing is none

  world.run_for(22)
  expect world.sheet.season == :summer and world.seal == 0
  expect world.sheet.hills.size == 1 and world.funnels().size == 1
}

test "replaying the next fall goes through every flower, the unlikeliest first" {
  var world = sample()
  world.run_for(70)
  var shown = List<Size>()
  for _ in 0..world.sheet.vines.count(vine => vine.is_in_bloom()) {
    world.replay_next()
    shown.push(world.replay?.vine else panic("no replay began"))
  }

  strays = shown.map(vine => world.sheet.vines[vine].route.stray())
  expect strays[0] == 10
    and strays == strays.sorted().reversed()
    and Set.of(shown).size == shown.size
}
