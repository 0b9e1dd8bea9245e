// A vine's stem and its leaves.
import shading { direction, mix, vec2 }
import ../palette { Palette }
import ../rules/route { Row, rows }
import ../vine { Vine, age_at, gene, leaf_side, sprouting_seconds }
import ./brush { Mark, Outline }

const lines_per_bounce = 4

pub fn marks(vine: Vine, palette: Palette) -> List<Mark> {
  leaves(vine, palette) + stem(vine, palette) + seedling(vine, palette)
}

// The pea itself, its two seed leaves, and the shoot that retraces its last drop.
fn seedling(vine: Vine, palette: Palette) -> List<Mark> {
  root = vine.board.landing(vine.route)
  var marks: List<Mark> = [
    brush.ripple(root, 60, palette.petals[0], 0),
    brush.line(root, vine.place(rows), stem_radius(rows), palette.stem, 0.5, sprouting_seconds),
  ]

  for side in [F32(-1), 1] {
    marks.push(Mark {
      shape: :blade,
      base: root - vec2(0, 5),
      span: vec2(side * 16, -11),
      radius: 4.5,
      color: palette.leaf.mix(palette.pollen, 0.5),
      tip_color: palette.leaf,
      born: 0.3,
      outline: Outline { skew: 1.2, roundness: 1.4 },
      bend: side * -0.1,
    })
  }

  marks + [Mark { ..brush.dot(root, 4.5, palette.stem, 0), growing_seconds: 0.1 }]
}

fn stem_radius(depth: F32) -> F32 { mix(0.7, 1.25, depth / rows) }

// From the lowest peg up to the highest.
fn stem(vine: Vine, palette: Palette) -> List<Mark> {
  List.filled_by(rows * lines_per_bounce, number => {
    low = rows - F32(number) / lines_per_bounce
    high = rows - F32(number + 1) / lines_per_bounce
    brush.line(
      vine.place(low),
      vine.place(high),
      stem_radius(low),
      palette.stem,
      age_at(low),
      age_at(high),
    )
  })
}

fn leaves(vine: Vine, palette: Palette) -> List<Mark> {
  List.filled_by(rows, row => leaf(vine, row, palette))
}

pub fn leaf(vine: Vine, row: Row, palette: Palette) -> Mark {
  base = vine.board.corner(vine.route, row)
  (upward, side) = (vine.upward(row), leaf_side(row))
  (vigor, turn) = (gene(vine.route, 100 + row), gene(vine.route, 200 + row))
  length = (17 + vigor * vigor * 13) * (0.4 + vine.board.scale() * 0.6)
  Mark {
    shape: :blade,
    base,
    span: upward.rotate(direction(side * (0.75 + turn * 0.55))) * length,
    radius: length * 0.22,
    color: palette.leaf.mix(palette.paper, turn * 0.3),
    tip_color: palette.leaf.mix(vine.ink, 0.45 + vigor * 0.5),
    born: age_at(F32(row)),
    bend: side * -0.08,
    sway: 0.1,
  }
}
