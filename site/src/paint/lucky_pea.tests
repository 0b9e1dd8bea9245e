import shading { black }
import ../board { Board }
import ../rules/route { Route }

fn sample(route: Route) -> Vine {
  board = Board { spout: vec2(800, 200), ground: 715, pitch: 30 }
  Vine { hill: 0, board, ink: black, route, crown: vec2(830, 150) }
}

test "a replayed pea makes each of its bounces, which is then counted" (route: Route) {
  vine = sample(route)
  var across: F32 = 0
  for row in 0..28 {
    age = passing_age(F32(row))
    expect (Replay { vine: 0, age }.pea(vine) - vine.board.place(across, F32(row))).length() < 0.01
    expect Replay { vine: 0, age: age - 0.01 }.bounces() == row
    expect Replay { vine: 0, age: age + 0.01 }.bounces() == row + 1
    across += if route.goes_right(row) { 0.5 } else { -0.5 }
  }
}

test "the gilding keeps up with the replayed pea, from the top peg to the last" (route: Route) {
  vine = sample(route)
  var reached = vine.board.place(0, 0)
  for line in trail(vine) {
    expect (line.base - reached).length() < 0.01
    reached = Replay { vine: 0, age: line.born + line.growing_seconds }.pea(vine)
    expect (line.base + line.span - reached).length() < 0.01
  }

  expect (reached - vine.board.corner(route, 28)).length() < 0.01
}
