import shading { black, vec2 }
import ./pea { Pea }
import ./rules/route { route_count }

test "a vine lies on the stroke that its pea left" (contrary: [Row; 5], goes_right: Bool) {
  var bits: u32 = 0
  for row in contrary { bits = bits | (u32(1) << row) }
  route = Route { bits: if goes_right { route_count - 1 - bits } else { bits } }
  board = Board { spout: vec2(800, 200), ground: 715, pitch: 30 }
  vine = Vine { hill: 0, board, ink: black, route, crown: board.spout }
  for tenths in 0..=280 {
    depth = F32(tenths) / 10
    expect vine.place(depth) == board.place(Pea.new(route, 0).across(depth), depth)
  }
}
