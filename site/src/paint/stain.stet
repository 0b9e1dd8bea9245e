// The hill that a heap of peas stains on the paper.
import gpu
import graphics { RenderPass }
import shading { Rgb, Rgba, Vec2, abs, exp, fract, noise, saturate, smoothstep, vec2 }
import ../board { Board }
import ../hill { Hill }
import ../rules/route { middle_slot, slot_count }
import ./paper { Scene, mottle }

// So many peas in one slot would reach the spout. The middle slot gets about 300.
const peas_to_spout: F32 = 640

// How far below the ground a hill's foot dissolves into mist.
const foot: F32 = 120

// `heights` has the height of the peas in each slot. A far hill has less `strength`, as if seen
// through haze.
pub data Stain { board: Board, ink: Rgb, strength: F32, heights: [F32; slot_count] }

pub fn Stain.new(hill: Hill, nearness: F32 = 1) -> Stain {
  var heights: [F32; slot_count] = [0; slot_count]
  for slot, count in hill.pour.heap {
    heights[slot] = F32(count) / peas_to_spout * hill.board.height()
  }

  Stain { board: hill.board, ink: hill.ink, strength: 0.6 + nearness * 0.65, heights }
}

fn Stain.slot_height(self, slot: F32) -> F32 { @heights[slot.to_int_clamped(0, slot_count - 1)] }

// The hill's outline, which is a Catmull-Rom curve through the top of each slot's peas.
pub fn Stain.height_at(self, x: F32) -> F32 {
  slot = (x - @board.spout.x) / @board.pitch + middle_slot
  (left, t) = (slot.floor(), fract(slot))
  (a, b) = (@slot_height(left - 1), @slot_height(left))
  (c, d) = (@slot_height(left + 1), @slot_height(left + 2))
  max(b + 0.5 * t * (c - a + t * (2 * a - 5 * b + 4 * c - d + t * (3 * (b - c) + d - a))), 0)
}

pub fn Stain.draw(self, edit pass: RenderPass, scene: Scene) {
  top = @board.ground - (@heights.max() else 0) * 1.15 - 10
  pass.draw_quads(
    gpu.Buffer.of([@board.band(top, @board.ground + foot)]),
    :alpha,
    quad => quad,
    (pixel, _) => @color_at(pixel.position_2d(), scene),
  )
}

fn Stain.color_at(self, at: Vec2, scene: Scene) -> Rgba? {
  (height, altitude) = (@height_at(at.x), @board.ground - at.y)
  if height == 0 or altitude > height + 10 { return none }

  // The ink creeps a little way along the paper's fibers, and runs where the paper is wet.
  cloud = mottle(at * vec2(0.005, 0.012) + @board.spout)
  inside = height - altitude + (mottle(at * 0.08) - 0.5) * 3
  bleed = smoothstep(0.55, 0.8, cloud) * 6 + scene.pixel * 0.7
  body = smoothstep(-bleed, bleed, inside)

  // `sunk` goes from 0.0 on the ridge to 1.0 where the foot is lost in mist.
  sunk = saturate(inside / (height + foot * (1 - exp(-0.4 - height * 0.03))))
  thinning = 1 - exp(-0.3 - height * 0.022)
  density = @density(at, max(inside, 0), sunk + (cloud - 0.5) * sunk * 1.3) * thinning
  alpha = body * smoothstep(1, 0.5, sunk) * (1 - exp(height * -0.3))
  soak(scene.palette.paper, @ink, density * @strength).with_alpha(alpha * 0.94)
}

// How much ink there is at a place that's `inside` below the ridge.
fn Stain.density(self, at: Vec2, inside: F32, sunk: F32) -> F32 {
  wash = smoothstep(0.95, -0.1, sunk)
  rim = exp(inside * -0.3) * 0.2
  granules = noise(at * 0.4) * 0.12
  wash * (0.55 + @folds(at) * 0.5 + granules) + rim
}

// Gullies that fan out down the slopes, each shaded on one side, from 0.0 to 1.0.
fn Stain.folds(self, at: Vec2) -> F32 {
  offset = (at - @board.spout) / vec2(@board.pitch * 14, @board.height())
  wander = mottle(at * 0.016) - 0.5
  bearing = offset.x / max(offset.y - 0.42, 0.05) + wander * 0.42
  spur = fract(bearing * 2.3 + noise(vec2(bearing * 2, offset.y * 5) + @board.spout) * 1.3)
  spur * spur * smoothstep(1, 0.94, spur) * 0.7 + abs(wander)
}

// Ink filters the light, so twice as much of it tints the paper twice over.
pub fn soak(paper: Rgb, ink: Rgb, density: F32) -> Rgb {
  paper * (ink / paper).map(share => share.pow(density))
}
