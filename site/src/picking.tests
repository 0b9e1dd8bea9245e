import random
import shading { vec2 }
import ./paint/blossom
import ./paint/brush { Mark }
import ./paint/paper { Scene }
import ./world { World }

type Coat = stain(Ridge) | flowers(vine: Size, marks: List<Mark>)

// The hills and flowers, in the order that a Picture paints them.
fn coats_of(world: World) -> List<Coat> {
  (sheet, palette) = (world.sheet, world.sheet.season.palette())
  var coats = List<Coat>()
  for hill in sheet.far_to_near() {
    coats.push(:stain(Ridge(sheet.hills[hill])))
    for number, vine in sheet.vines {
      if vine.hill == hill { coats.push(:flowers(number, blossom.florets(vine, palette))) }
    }
  }

  for number, vine in sheet.vines { coats.push(:flowers(number, blossom.marks(vine, palette))) }
  if world.gaze.replay is some(replay) {
    vine = sheet.vines[replay.vine]
    coats.push(:stain(Ridge(sheet.hills[vine.hill])))
    coats.push(:flowers(replay.vine, blossom.florets(vine, palette) + blossom.marks(vine, palette)))
  }

  coats
}

// Paints one place with the brush's own shader, and returns the vine whose flower ends up on top.
// It's none on the very edge of a mark, where either answer would do.
fn seen_at(at: Vec2, coats: [Coat], sheet: Sheet) -> Size? {
  scene = Scene(sheet, 0.1)
  var seen: Size? = none
  for coat in coats {
    match coat {
      :stain(ridge) => if ridge.depth_of(at) > -0.1 and at.y < ridge.board.ground + 0.1 {
        seen = none
      }
      :flowers(vine, marks) => for mark in marks {
        alpha = brush.alpha_at(mark, at, sheet.vines[vine].age, scene)
        if alpha > 0.9 { seen = vine } else if alpha > 0 and seen != vine { seen = none }
      }
    }
  }

  seen
}

test "wherever a flower can be seen, the pointer finds that flower" (
  seed: u32,
  extra_hills: u8,
  seconds: u8,
  is_replaying: Bool,
) {
  set_time_limit(2m)
  var world = World.opening(seed, 1.6), rng = random.new(seed)
  for _ in 0..3 + extra_hills % 20 { world.pour_somewhere() }
  for _ in 0..14 + seconds % 16 { world.advance(1) }
  if is_replaying {
    world.replay_next()
    world.advance(2)
  }

  coats = coats_of(world)
  for coat in coats {
    :flowers(_, marks) = coat else continue
    for mark in rng.sample(marks, 3) {
      (along, aside) = rng.float32_pair()
      at = mark.base + mark.span.rotate(vec2(along, (aside - 0.5) * 0.2))
      seen = seen_at(at, coats, world.sheet) else continue
      world.point((at - world.gaze.view.top_left) / world.gaze.view.size)
      expect world.flower_under_hand() == seen
    }
  }
}

// A touch may miss by 16, and the bare paper between a blossom's plumes counts as the blossom.
test "away from the flowers, the pointer finds none" (seed: u32) {
  var world = World.opening(seed, 1.6), rng = random.new(seed)
  for _ in 0..6 { world.pour_somewhere() }
  for _ in 0..25 { world.advance(1) }
  for _ in 0..100 {
    (x, y) = rng.float32_pair()
    at = vec2(x, y) * world.sheet.size
    world.point(vec2(x, y))
    vine = world.sheet.vines[world.flower_under_hand() else continue]
    expect (vine.crown - at).length() < vine.reach() * 1.7 + 16
      or vine.florets().any(floret => (floret.center - at).length() < floret.radius * 1.7 + 16)
  }
}
