import shading { Vec2, black }
import ../board { Board }
import ../palette { Season }
import ../pea { across_at }
import ../rules/route { Route }
import ./blossom

const colors = Season.spring.palette()

fn sample(route: Route) -> Vine {
  Vine {
    hill: 0,
    board: Board { spout: vec2(800, 200), ground: 715, pitch: 30 },
    ink: black,
    route,
    crown: vec2(830, 150),
  }
}

// The places where a pea bounced, and then where it left the pegs, found by taking one peg at a
// time.
fn corners(vine: Vine) -> List<Vec2> {
  var across: F32 = 0, places: List<Vec2> = [vine.board.place(0, 0)]
  for row in 0..28 {
    across += if vine.route.goes_right(row) { 0.5 } else { -0.5 }
    places.push(vine.board.place(across, F32(row + 1)))
  }

  places
}

test "there's one leaf at each bounce" (route: Route) {
  vine = sample(route)
  expect leaves(vine, colors).map(mark => mark.base) == corners(vine)[..28]
}

test "the stem climbs through every bounce without a break, from the bottom up" (route: Route) {
  vine = sample(route)
  lines = stem(vine, colors)
  for row in 1..=28 {
    expect lines[(28 - row) * lines_per_bounce].base == corners(vine)[row]
  }

  for number in 1..lines.size {
    (lower, upper) = (lines[number - 1], lines[number])
    expect (lower.base + lower.span - upper.base).length() < 0.001 and lower.born < upper.born
  }
}

test "a whole plant is one line, from its landing up its pea's path to its blossom" (route: Route) {
  vine = sample(route)
  painted = marks(vine, colors)
  climb = painted.filter(mark => mark.shape == :line).sorted_by(mark => mark.born)
  for line in climb[1..] {
    (across, depth) = vine.board.locate(line.base)
    expect across.is_near(across_at(route, depth), 0.001)
  }

  for corner in corners(vine)[..28] {
    expect painted.count(mark => mark.shape == :blade and mark.base == corner) == 1
  }

  var tip = vec2(corners(vine)[28].x, 715)
  for line in climb + blossom.stalk(vine, colors) {
    expect (line.base - tip).length() < 0.001
    tip = line.base + line.span
  }

  expect blossom.marks(vine, colors).all(mark => (mark.base - tip).length() < 0.001)
}
