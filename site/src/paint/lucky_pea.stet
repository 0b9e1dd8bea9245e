// The pea of a replay, which gilds its vine as it falls, and rings each peg that it strikes.
import gpu
import graphics { RenderPass }
import shading { Quad, srgb, vec2 }
import ../replay { Replay, passing_age }
import ../rules/route { rows }
import ../vine { Vine }
import ./brush { Mark }
import ./paper { Scene }
import ./pegs { below_corner }
import ./shower

const pea_green = srgb(0x5aa81e)
const gold = srgb(0xe39a12)
const lines_per_bounce = 4

pub fn draw(edit pass: RenderPass, replay: Replay, vine: Vine, scene: Scene) {
  marks = ripples(vine) + trail(vine)
  brush.draw(edit pass, gpu.Buffer.of(marks), replay.age, scene, opacity: replay.presence)

  radius = 0.1 + 6.5 * replay.presence
  pass.draw_quads(
    gpu.Buffer.of([replay.pea(vine)]),
    :alpha,
    center => Quad.square(center, radius + scene.pixel),
    (pixel, center) => shower.shade(pea_green, pixel.position_2d() - center, radius, scene),
  )
}

fn trail(vine: Vine) -> List<Mark> {
  List.filled_by(rows * lines_per_bounce, number => {
    (high, low) = (F32(number) / lines_per_bounce, F32(number + 1) / lines_per_bounce)
    brush.line(vine.place(high), vine.place(low), 1.9, gold, passing_age(high), passing_age(low))
  })
}

fn ripples(vine: Vine) -> List<Mark> {
  at_pegs = List.filled_by(rows, row => {
    peg = vine.board.corner(vine.route, row) + vec2(0, below_corner * vine.board.row_height())
    brush.ripple(peg, 24, gold, passing_age(F32(row)))
  })

  at_pegs + [brush.ripple(vine.board.landing(vine.route), 90, gold, passing_age(rows + 3))]
}
