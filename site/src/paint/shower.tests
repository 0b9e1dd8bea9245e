import random
import shading { black }
import ../board { Board }
import ../rules/route { Route }

fn sample(seed: Int) -> Hill {
  var rng = random.new(seed)
  Hill.new(edit rng, Board { spout: vec2(800, 200), ground: 715, pitch: 30 }, black)
}

test "the GPU gets every pea of a pour, in order" (seed: u32) {
  hill = sample(seed)
  expect peas_of(hill).items().map(pea => pea.route) == hill.pour.routes
}

test "a pea is drawn until the heap counts it, and by then has reached the floor" {
  var hill = sample(1)
  peas = peas_of(hill)
  for _ in 0..60 {
    hill.advance(0.25)
    for number, pea in peas.items() {
      seconds = hill.age - pea.released
      expect if number < hill.pour.landed {
        depth_after(seconds) >= 50
      } else {
        seconds < fall_seconds
      }
    }
  }

  expect hill.pour.is_over()
}

test "a falling pea is drawn at each of its bounces in turn, and then over its slot" (
  route: Route,
) {
  hill = sample(1)
  (pea, ridge) = (Pea.new(route, 0), Ridge(hill))
  var across: F32 = 0
  for row in 0..28 {
    (drawn_across, depth) = hill.board.locate(quad(pea, (F32(row) + 1.5) / 11, ridge, 3).center)
    expect (drawn_across - across).abs() <= 0.5 and depth.is_near(F32(row), 0.001)
    across += if route.goes_right(row) { 0.5 } else { -0.5 }
  }

  expect (quad(pea, 3.3, ridge, 3).center.x - (800 + across * 30)).abs() <= 15
}
