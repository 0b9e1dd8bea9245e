import ./helpers { run_for }
import ./world { World }

fn read_back(tracing: Tracing) -> Sheet? {
  (try json.try_decode<Tracing>(json.encode(tracing))).sheet()
}

// Whether the one is the other's picture, finished.
pub fn is_finish_of(finished: Sheet, sheet: Sheet) -> Bool {
  (finished.season, finished.sun, finished.view(1)) == (sheet.season, sheet.sun, sheet.view(1))
    and finished.hills.map(hill => (hill.board, hill.ink, hill.pour.routes))
      == sheet.hills.map(hill => (hill.board, hill.ink, hill.pour.routes))
    and finished.vines
      .map(vine => Vine { ..vine, age: 0 })
      .starts_with(sheet.vines.map(vine => Vine { ..vine, age: 0 }))
    and finished.is_still()
    and finished.hills.all(hill => hill.wetness() < 0.001 and hill.presence_of_pegs() == 0)
}

test "a tracing completes the hills that are pouring, just as time goes on to" {
  var world = World.opening(each(2, 7), 1.6)
  world.paints_by_itself = false
  for _ in 0..3 {
    world.pour_somewhere()
    run_for(edit world, 2)
  }

  tracing = Tracing(world.sheet)
  finished = read_back(tracing) else panic("it was refused")
  expect 0 < world.sheet.vines.size < finished.vines.size and is_finish_of(finished, world.sheet)

  for _ in 0..20 * 60 { world.advance(1.0 / 60) }
  expect tracing.has_kept_up(world.sheet) and is_finish_of(finished, world.sheet)
  expect finished.vines.size == world.sheet.vines.size

  world.pour_somewhere()
  expect not tracing.has_kept_up(world.sheet)
}

// A drag from anywhere in a window of some shape, and a wait.
data Stroke { width: u8, from: (u8, u8), to: (i16, i16), frames: u8 }
type Strokes = List<Stroke> where it.size <= 8

fn aspect_of(width: u8) -> F32 { ((F32(width) - 128) / 16).exp2() }

test "any sheet reads back as it was painted, whatever the window's shape" (
  seed: u32,
  first_width: u8,
  strokes: Strokes,
) {
  var world = World.opening(seed, aspect_of(first_width))
  for stroke in strokes {
    world.resize(aspect_of(stroke.width))
    world.press(vec2(F32(stroke.from.0), F32(stroke.from.1)) / 255)
    world.point(vec2(F32(stroke.to.0), F32(stroke.to.1)) / 255)
    world.release()
    for _ in 0..stroke.frames % 16 { world.advance(1) }
  }

  finished = read_back(Tracing(world.sheet)) else panic("it was refused")
  expect is_finish_of(finished, world.sheet)
}

test "so does a whole range, on a sheet of any shape" (seed: u32, width: u8) {
  var world = World.opening(seed, aspect_of(width))
  for _ in 0..140 { world.advance(1) }
  expect read_back(Tracing(world.sheet)) is some(finished) and is_finish_of(finished, world.sheet)
}

// The first hill's flowers, on the second hill too.
fn twice(flowers: [TracedFlower]) -> List<TracedFlower> {
  first = flowers.filter(flower => flower.hill == 0)
  first + first.map(flower => TracedFlower { ..flower, hill: 1 })
}

test "a tracing that breaks a sheet's rules gives no sheet" {
  var world = World.opening(7, 1.6)
  for _ in 0..23 { world.pour_somewhere() }
  sound = Tracing(world.sheet)
  expect sound.sheet() is not none

  var spoiled = copy sound
  match each(0..17) {
    0 => spoiled.hills.push(sound.hills[0])
    1 => spoiled.hills = []
    2 => spoiled.seed += 1
    3 => _ = spoiled.flowers.pop()
    4 => spoiled.flowers.push(sound.flowers[0])
    5 => spoiled.flowers[0].route = Route { bits: 0 }
    6 => spoiled.flowers.push(TracedFlower { ..sound.flowers[0], hill: 24 })
    7 => spoiled.flowers[0].crown.x = -100
    8 => spoiled.hills[0].pitch = 0
    9 => spoiled.hills[0].ground = sound.hills[0].spout.y
    10 => spoiled.hills[0].spout.x = 1e30
    11 => spoiled.size.y = 0
    12 => spoiled.sun.y = 1e30
    13 => spoiled.hills[0].batch = 1 << 50
    14 => (spoiled.hills[0].batch, spoiled.hills[1].batch) = (1, 0)
    15 => (spoiled.hills, spoiled.flowers) = (List.filled(2, sound.hills[0]), twice(sound.flowers))
    else => spoiled.margin = -1
  }

  expect spoiled.sheet() is none
}

// As it was stored before hills had batches.
const older_tracing = `{"season":"spring","size":{"x":1600.1124,"y":1000.0703},`
  + `"sun":{"x":1024.7177,"y":203.46445},"margin":0,"seed":15488392906492639638,"hills":[`
  + `{"spout":{"x":943.2114,"y":224.28357},"ground":680.0478,"pitch":33.616272,"ink":0},`
  + `{"spout":{"x":838.72186,"y":158.41458},"ground":705.0478,"pitch":39.772453,"ink":3}],`
  + `"flowers":[{"hill":0,"route":{"bits":606225},"crown":{"x":970.2114,"y":197.28357}},`
  + `{"hill":0,"route":{"bits":116883453},"crown":{"x":904.41315,"y":204.71367}},`
  + `{"hill":1,"route":{"bits":196997118},"crown":{"x":811.72186,"y":131.41458}},`
  + `{"hill":1,"route":{"bits":68166208},"crown":{"x":895.9125,"y":118.21663}}]}`

test "an older page still opens as its picture" {
  var world = World.opening(7, 1.6)
  world.pour_somewhere()
  reopened = json.decode<Tracing>(older_tracing).sheet() else panic("it was refused")
  expect is_finish_of(reopened, world.sheet) and reopened.vines.size == 4
}

test "a page's hills may have any batches, and the next hills get those that are left" {
  var world = World.opening(7, 1.6)
  for _ in 0..3 { world.pour_somewhere() }
  whole = Tracing(world.sheet)
  own = whole.flowers.filter(flower => flower.hill == 2)
  flowers = own.map(flower => TracedFlower { ..flower, hill: 0 })
  var sheet =
    read_back(Tracing { ..whole, hills: [whole.hills[2]], flowers }) else panic("it's sound")
  for _ in 0..3 { _ = sheet.pour(whole.hills[0].board(), 0) }
  expect sheet.hills.map(hill => hill.pour.routes)
    == [2, 0, 1, 3].map(number => world.sheet.hills[number].pour.routes)
}
