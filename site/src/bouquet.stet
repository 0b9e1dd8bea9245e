// All of a hill's vines end at its top peg, so their blossoms have to spread out from there.
import shading { Camera2d, Vec2, direction, sqrt, vec2 }
import ./clearance { flowerless_foot }
import ./rules/route { rows }
import ./vine { Vine }

// About how much of the top left corner the page writes on.
const title_size = vec2(390, 110)

// Turning by this much each time spreads places evenly around a point.
const golden_angle: F32 = 2.4

// A blossom would like to carry on past the spout, the way that its vine was leaning. If another is
// there, it spirals outward to the first place that's free, or else to the least crowded.
pub fn room_to_flower(vine: Vine, others: [Vine], paper: Camera2d) -> Vec2 {
  margin = vec2(1, 1) * (vine.reach() * 1.25)
  top_left = paper.top_left + margin
  bottom_right = paper.top_left + paper.size - margin.max(vec2(0, paper.size.y * flowerless_foot))
  lean = F32(-vine.route.drift(rows)).sign()
  wish = vine.board.spout + vec2(lean * 0.9, -0.9) * vine.radius()
  places = List.filled_by(800, turn => {
    place = wish + direction(F32(turn) * golden_angle) * vec2(16, 11) * sqrt(F32(turn))
    place.max(top_left).min(bottom_right)
  })

  best = places.min_by(place => overlap(place, vine.reach(), others, paper))
  best else panic("the spiral has places")
}

// How far a blossom here would reach into the others, or under the title.
fn overlap(center: Vec2, reach: F32, others: [Vine], paper: Camera2d) -> F32 {
  past_title = center - reach - paper.top_left - title_size
  max(-max(past_title.x, past_title.y), 0)
    + others.sum(other => max(other.reach() + reach + 3 - (other.crown - center).length(), 0))
}
