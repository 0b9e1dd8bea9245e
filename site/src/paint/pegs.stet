// The field of pegs under a funnel.
import gpu
import graphics { RenderPass }
import shading { Quad, saturate }
import ../board { Board }
import ../rules/route { rows }
import ./paper { Scene }

// A pea bounces off the top of a peg, so the peg is this many rows below the corner of its route.
pub const below_corner: F32 = 0.45

data Peg { across: F32, depth: F32 }

pub type Pegs { all: gpu.Buffer<Peg> }

pub fn Pegs.new() -> Pegs {
  var all = List<Peg>()
  for row in 0..rows {
    for rights in 0..=row {
      all.push(Peg { across: F32(2 * rights - row) / 2, depth: F32(row) + below_corner })
    }
  }

  Pegs { all: gpu.Buffer.of(all) }
}

// They appear from the top down, as `presence` goes from 0.0 to 1.0.
pub fn Pegs.draw(
  self,
  edit pass: RenderPass,
  board: Board,
  presence: F32,
  scene: Scene,
  opacity: F32 = 0.75,
) {
  if presence == 0 { return }
  pass.draw_quads(
    @all,
    :alpha,
    peg => Quad.square(board.place(peg.across, peg.depth), 3 + scene.pixel),
    (pixel, peg) => {
      shown = saturate(presence * 2 - peg.depth / rows)
      inside = 1.8 - (pixel.position_2d() - board.place(peg.across, peg.depth)).length()
      scene.palette.stem.with_alpha(
        scene.coverage(inside) * shown * opacity * scene.palette.glaze.sqrt()
      )
    },
  )
}
