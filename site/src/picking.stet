// Finds the flower that's under the pointer. It goes by the marks that are painted, in the order
// that paint/picture lays them down, so that it finds the one that the viewer sees.
import shading { Vec2 }
import ./paint/blossom
import ./paint/brush { Mark }
import ./ridge { Ridge }
import ./sheet { Sheet }

// A touch may miss by this much, as fingers do. It's measured on the paper, and not in pixels.
const slack: F32 = 16

// No mark of a flower is this many times its radius from its middle.
const widest_spread: F32 = 2

// The pointer is `miss` from one of this vine's flowers, which counts unless a hill covers `place`.
data Touch { vine: Size, miss: F32, place: Vec2 }

// The number of the vine that has a flower here. One that's unopened or hidden doesn't count. A
// vine that's being `replayed` is in front of all the rest, and so is its hill.
pub fn flower_at(sheet: Sheet, at: Vec2, replayed: Size? = none) -> Size? {
  claim if result is some(number) { number < sheet.vines.size }

  var touches = List<Touch>()
  for hill in sheet.far_to_near() {
    hide_behind(edit touches, Ridge(sheet.hills[hill]))
    for number, vine in sheet.vines {
      if vine.hill == hill { try_florets(edit touches, sheet, number, at) }
    }
  }

  for number in 0..sheet.vines.size {
    invariant touches.all(touch => touch.vine < sheet.vines.size)

    try_blossom(edit touches, sheet, number, at)
  }

  if replayed is some(number) {
    hide_behind(edit touches, Ridge(sheet.hills[sheet.vines[number].hill]))
    try_florets(edit touches, sheet, number, at)
    try_blossom(edit touches, sheet, number, at)
  }

  // Of two that the pointer is right on, the later one is on top.
  touches.reversed().min_by(touch => touch.miss)?.vine
}

fn hide_behind(edit touches: List<Touch>, ridge: Ridge) {
  touches.retain(touch => ridge.depth_of(touch.place) <= 0 or touch.place.y > ridge.board.ground)
}

fn try_florets(edit touches: List<Touch>, sheet: Sheet, number: Size, at: Vec2) {
  proved require touches.all(touch => touch.vine < sheet.vines.size)

  claim touches.all(touch => touch.vine < sheet.vines.size)

  vine = sheet.vines[number]
  for floret in vine.florets() {
    distance = (floret.center - at).length()
    if vine.age <= floret.born or distance > floret.radius * widest_spread + slack { continue }
    marks = blossom.floret_marks(vine, floret, sheet.season.palette())
    miss = miss_of(marks, at, vine.age, distance - floret.radius) else continue
    touches.push(Touch { vine: number, miss, place: if miss == 0 { at } else { floret.center } })
  }
}

fn try_blossom(edit touches: List<Touch>, sheet: Sheet, number: Size, at: Vec2) {
  vine = sheet.vines[number]
  distance = (vine.crown - at).length()
  if not vine.is_in_bloom() or distance > vine.reach() * widest_spread + slack { return }
  marks = blossom.marks(vine, sheet.season.palette())
  miss = miss_of(marks, at, vine.age, distance - vine.reach()) else return
  touches.push(Touch { vine: number, miss, place: if miss == 0 { at } else { vine.crown } })
}

// How far a touch is from a flower's marks, if it's near enough. Bare paper between its petals or
// plumes counts too, as the farthest miss.
fn miss_of(marks: [Mark], at: Vec2, age: F32, past_rim: F32) -> F32? {
  nearest = marks.map(mark => mark.distance_to(at, age)).min() else panic("a flower has marks")
  if nearest < slack or past_rim < slack { min(nearest, slack) } else { none }
}
