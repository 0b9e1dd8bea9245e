// All that moves on a finished sheet keeps its pace, however long the sheet stays.
import shading { Vec3, vec2, vec3 }
import ../palette { Season }
import ../sheet { Sheet }
import ../world { World }
import ./air
import ./blossom
import ./brush { Mark }
import ./foliage
import ./paper { Scene }
import ./stain { Stain }

// A pace may differ from one stretch of time to another by the factor `leeway`. A cloud is followed
// by the colors at fixed places, whose pace depends on the part of it that's passing.
table Motion | leeway: F32 {
  geese      | 1.1
  drifters   | 1.1
  leaves     | 1.1
  petals     | 1.1
  sun_cloud  | 3
  hill_mist  | 3
}

// Where each thing is, or what color it is. It's none if it's out of sight.
fn readings(motion: Motion, sheet: Sheet) -> List<Vec3?> {
  (scene, vine) = (Scene(sheet, 1), sheet.vines[0])
  match motion {
    :geese => tips(air.geese(sheet), 0, scene)
    :drifters => tips(air.drifters(sheet), 0, scene)
    :leaves => {
      tips(List.filled_by(28, row => foliage.leaf(vine, row, scene.palette)), vine.age, scene)
    }
    :petals => tips(blossom.marks(vine, scene.palette), vine.age, scene)
    :sun_cloud => List.filled_by(28, step => {
      some(scene.sky(sheet.sun + vec2(0, F32(step) * 5 - 70)).opaque().xyz())
    })
    :hill_mist => {
      (hill, ink) = (sheet.hills[0], Stain(sheet.hills[0], 1))
      List.filled_by(28, step => {
        at = hill.board.place(F32(step % 4) - 1.5, 36 + F32(step / 4) * 2)
        some(stain.paint_at(ink, at, scene).xyz())
      })
    }
  }
}

fn tips(marks: [Mark], age: F32, scene: Scene) -> List<Vec3?> {
  marks.map(mark => {
    is_in_sight = 0 < mark.base.x < scene.size.x and mark.radius > 0.3
    if is_in_sight { some(Vec3.of(brush.tip_of(mark, age, scene), 0)) } else { none }
  })
}

// The speeds of all that's in sight, at each frame.
fn watch(edit world: World, motion: Motion, seconds: Int, frames_a_second: Int) -> List<List<F32>> {
  var frames = List<List<F32>>(), earlier = readings(motion, world.sheet)
  for _ in 0..seconds * frames_a_second {
    world.advance(1 / F32(frames_a_second))
    later = readings(motion, world.sheet)
    var speeds = List<F32>()
    for number, reading in later {
      if reading is some(to) and earlier[number] is some(from) {
        speeds.push((to - from).length() * F32(frames_a_second))
      }
    }

    frames.push(speeds)
    earlier = later
  }

  frames
}

fn all_of(frames: [List<F32>]) -> List<F32> { frames.flat_map(speeds => copy speeds) }
fn mean(speeds: [F32]) -> F32 { speeds.sum() / F32(speeds.size) }

// A sheet that the viewer has poured on, whose plants are full grown.
fn kept_picture(season: Season) -> World {
  var world = World.opening(7, 1.6)
  world.paints_by_itself = false
  while world.sheet.season != season {
    world.clear()
    for _ in 0..2 { world.advance(4) }
  }

  for _ in 0..3 { world.pour_somewhere() }
  for _ in 0..30 { world.advance(1) }
  world
}

fn expect_usual_pace(season: Season, seconds_left_up: F32, frames_a_second: Int) {
  for motion in Motion.all {
    if motion == :drifters and season == :summer { continue }
    var world = kept_picture(season)
    usual = watch(edit world, motion, 80, 8)
    top_speed = all_of(usual).max() else panic("nothing was in sight")

    // The breeze comes in gusts, so there's a usual pace for each stretch of ten seconds.
    stretches = List.filled_by(70, second => all_of(usual[second * 8..(second + 10) * 8]))
    paces = stretches.filter(speeds => not speeds.is_empty()).map(speeds => mean(speeds))

    world.advance(seconds_left_up)

    // The geese are often away, so wait until they'll be in sight throughout.
    for _ in 0..7 {
      if not (200 < air.geese(world.sheet)[0].base.x < 1200) { world.advance(10) }
    }

    frames = watch(edit world, motion, 10, frames_a_second)
    pace = mean(all_of(frames))
    expect paces.any(usual_pace => usual_pace / motion.leeway < pace < usual_pace * motion.leeway)

    // Nothing jumps, or stops for longer than the one frame in which a swing turns back.
    expect all_of(frames).all(speed => speed < top_speed * motion.leeway)
    for frame in 1..frames.size { expect frames[frame - 1].sum() + frames[frame].sum() > 0 }
  }
}

test "after 37 hours or 30 days, everything moves at its first pace, with no jump" {
  set_time_limit(5m)
  expect_usual_pace(:spring, F32(each(37, 30 * 24)) * 3600, each(60, 120, 144))
}

test "one step of 67 years leaves the plants full grown and swaying" {
  expect_usual_pace(:spring, F32(35_162_579) * 60, 30)
}

type Minutes = Int where 0 <= it <= 50_000_000
type FrameRate = Int where 30 <= it <= 240

test "so it does at any age, season and frame rate" (
  season: Season,
  minutes: Minutes,
  frames_a_second: FrameRate,
) {
  set_time_limit(5m)
  expect_usual_pace(season, F32(minutes) * 60, frames_a_second)
}

test "at any age, the sky's clouds keep their shapes and drift 5 to the right in a second" (
  minutes: Minutes,
  frames_a_second: FrameRate,
) {
  var world = kept_picture(:spring)
  world.advance(F32(minutes) * 60)
  first = Scene(world.sheet, 1)
  for frame in 1..=10 * frames_a_second {
    world.advance(1 / F32(frames_a_second))
    at = vec2(F32(frame * 37 % 1600), F32(frame * 11 % 600))
    drifted = at + vec2(5 * F32(frame) / F32(frames_a_second), 0)
    expect Scene(world.sheet, 1).sunless_sky(drifted).b.is_near(first.sunless_sky(at).b, 0.0002)
  }
}

test "hills that are poured on an old sheet grow and flower as they would on a new one" {
  var young = kept_picture(:spring), aged = kept_picture(:spring)
  aged.advance(F32(each(37, 30 * 24)) * 3600)
  vines = young.sheet.vines.size
  for _ in 0..2 {
    young.pour_somewhere()
    aged.pour_somewhere()
  }

  for _ in 0..20 * 144 {
    young.advance(1.0 / 144)
    aged.advance(1.0 / 144)
    expect aged.sheet.hills[4].age == young.sheet.hills[4].age
    expect aged.sheet.vines[vines..] == young.sheet.vines[vines..]
  }

  expect aged.sheet.hills[4..] == young.sheet.hills[4..]
  expect aged.sheet.vines.size > vines and aged.sheet.is_still()
}
