import ../pea { fall_seconds, release_time }
import ../rules/route { Route }

// How opaque the shader paints a veil at this place on the paper.
pub fn alpha_at(veil: Veil, at: Vec2, board: Board, wetness: F32) -> F32 {
  is_on_board =
    (at.x - board.spout.x).abs() < board.pitch * 14.5 and board.spout.y < at.y < board.ground
  if is_on_board { veil.opacity_at(at, board, wetness) } else { 0 }
}

fn Veil.line_totals(self) -> List<F32> {
  @strips.items().chunks(strips_per_line).map(line => line.sum(strip => strip.ink.sum()))
}

test "a pea's stroke follows its route, and reaches only as far as it has fallen" {
  pea = Pea.new(Route { bits: each(0, 0x555_5555, 0x9c3_0f71, 0xfff_ffff) }, 0)
  var veil = Veil()
  veil.catch_up(gpu.Buffer.of([pea]), 2)

  // In two seconds it has fallen to a depth of 20.5.
  for number, total in veil.line_totals() {
    depth = depth_of(F32(number))
    expect total.is_near(if depth <= 20.5 { 1 } else { 0 }, 0.001)
    expect (veil.strokes_at(pea.across(depth), depth) > 0.45) == (depth <= 20.5)
  }
}

test "each pea leaves one stroke, however many frames it takes" {
  peas = gpu.Buffer.of(List.filled_by(50, n => Pea.new(Route { bits: u32(n * 5_000_011) }, n)))
  var veil = Veil()
  for frame in 0..=12 {
    veil.catch_up(peas, (release_time(50) + fall_seconds) * F32(frame) / 10)
  }

  expect veil.line_totals().all(total => total.is_near(50, 0.01))
}
