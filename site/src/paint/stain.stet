// The hill that a heap of peas stains on the paper.
import gpu
import graphics { RenderPass }
import shading { Rgb, Rgba, Vec2, abs, exp, fract, noise, saturate, smoothstep, vec2 }
import ../hill { Hill }
import ../ridge { Ridge }
import ./paper { Scene, mottle }

// How far below the ground a hill's foot dissolves into mist.
const foot: F32 = 120

pub type Stain { ridge: Ridge, ink: Rgb, strength: F32, opacity: F32 }

// A far hill is painted in weaker ink, as if it were seen through haze.
pub fn Stain.new(hill: Hill, nearness: F32, opacity: F32 = 1) -> Stain {
  Stain { ridge: Ridge(hill), ink: hill.ink, strength: 0.58 + nearness * 0.62, opacity }
}

pub fn Stain.draw(self, edit pass: RenderPass, scene: Scene) {
  top = @ridge.board.ground - (@ridge.heights.max() else 0) * 1.15 - 10
  pass.draw_quads(
    gpu.Buffer.of([@ridge.board.band(top, @ridge.board.ground + foot)]),
    :alpha,
    quad => quad,
    (pixel, _) => @color_at(pixel.position_2d(), scene),
  )
}

fn Stain.color_at(self, at: Vec2, scene: Scene) -> Rgba? {
  (height, altitude) = (@ridge.height_at(at.x), @ridge.board.ground - at.y)
  if height == 0 or altitude > height + 10 { return none }

  // The ink creeps a little way along the paper's fibers, and runs where the paper is wet.
  damp = noise(at * 0.008 + @ridge.board.spout)
  inside = height - altitude + (mottle(at * 0.08) - 0.5) * 3
  slope = @ridge.height_at(at.x + 1) - height
  bleed = smoothstep(0.6, 0.9, damp) * 4 + scene.pixel * 0.8 * slope.hypot(1)
  body = smoothstep(-bleed, bleed, inside)

  // `sunk` goes from 0.0 on the ridge to 1.0 where the foot is lost in mist.
  sunk = saturate(inside / (height + foot * (1 - exp(-0.4 - height * 0.03))))
  cloud = scene.cloud(at * vec2(0.005, 0.014), 0.05, @ridge.board.spout)
  thinning = 1 - exp(-0.3 - height * 0.022)
  density = @density(at, max(inside, 0), sunk + (cloud - 0.5) * sunk * 1.3) * thinning
  alpha = body * smoothstep(1, 0.5, sunk) * (1 - exp(height * -0.3))
  scene.soak(@ink, density * @strength)
    .with_alpha(alpha * (1 - 0.05 * scene.palette.glaze) * @opacity)
}

// How much ink there is at a place that's `inside` below the ridge.
fn Stain.density(self, at: Vec2, inside: F32, sunk: F32) -> F32 {
  wash = smoothstep(0.95, -0.1, sunk)
  rim = exp(inside * -0.3) * 0.2
  granules = noise(at * 0.4) * 0.12
  wash * (0.55 + @folds(at) * 0.5 + granules) + rim
}

// Gullies that fan out down the slopes, each shaded on one side, from 0.0 to 1.0.
fn Stain.folds(self, at: Vec2) -> F32 {
  board = @ridge.board
  offset = (at - board.spout) / vec2(board.pitch * 14, board.height())
  wander = mottle(at * 0.016) - 0.5
  bearing = offset.x / max(offset.y - 0.42, 0.05) + wander * 0.42
  spur = fract(bearing * 2.3 + noise(vec2(bearing * 2, offset.y * 5) + board.spout) * 1.3)
  spur * spur * smoothstep(1, 0.94, spur) * 0.7 + abs(wander)
}
