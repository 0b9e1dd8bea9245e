// Finds the flower that's under the pointer.
import shading { Vec2 }
import ./ridge { Ridge }
import ./sheet { Sheet }
import ./vine { Vine }

// A touch may miss by this much, as fingers do.
const slack: F32 = 16

// `miss` is how far the touch is outside one of this vine's flowers, and is negative inside it.
data Touch { vine: Size, miss: F32 }

// The number of the vine that has a flower here. One that's unopened or hidden doesn't count.
pub fn flower_at(sheet: Sheet, at: Vec2) -> Size? {
  claim if result is some(number) { number < sheet.vines.size }

  var touches = List<Touch>()
  for number, vine in sheet.vines {
    miss = (vine.crown - at).length() - vine.reach()
    if miss < slack and vine.is_in_bloom() { touches.push(Touch { vine: number, miss }) }
    for floret in vine.florets() {
      floret_miss = (floret.center - at).length() - floret.radius
      if floret_miss < slack
          and vine.age > floret.born
          and not is_hidden(sheet, vine, floret.center) {
        touches.push(Touch { vine: number, miss: floret_miss })
      }
    }
  }

  touches.min_by(touch => touch.miss)?.vine
}

// Whether a hill that's in front of the vine covers this place.
fn is_hidden(sheet: Sheet, vine: Vine, at: Vec2) -> Bool {
  order = sheet.far_to_near()
  own = order.find(vine.hill) else panic("a vine's hill is on its sheet")
  order[own + 1..].any(number => Ridge(sheet.hills[number]).depth_of(at) > 0)
}
