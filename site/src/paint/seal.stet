// The red seal that's stamped on a finished picture. It's carved with a pod, and the pea
// that got away.
import gpu
import graphics { RenderPass }
import shading { Quad, Vec2, abs, direction, noise, srgb, vec2 }
import ./paper { Scene }

const cinnabar = srgb(0xc2301f)
const side: F32 = 54

pub fn place(sheet_size: Vec2) -> Vec2 { vec2(sheet_size.x - side, side) }

// It comes down onto the paper as `pressed` goes from 0.0 to 1.0.
pub fn draw(edit pass: RenderPass, pressed: F32, scene: Scene) {
  if pressed == 0 { return }
  pass.draw_quads(
    gpu.Buffer.of([
      Quad.rectangle(place(scene.size), vec2(side, side) * (1.6 - pressed * 0.6), 0.03),
    ]),
    :alpha,
    quad => quad,
    (pixel, _) => cinnabar.with_alpha(
      scene.coverage(inside_paste(pixel.uv * 2 - 1) * side / 2) * pressed
    ),
  )
}

// `at` runs from -1.0 to 1.0 across the stone.
fn inside_paste(at: Vec2) -> F32 {
  stone = 0.14 - (at.abs() - 0.78).max(Vec2.zero()).length()
  slanted = at.rotate(direction(0.78)) + vec2(0, 0.14)
  pod = (vec2(slanted.x, abs(slanted.y) + 0.92)).length() - 1.26
  peas = 0.16 - (slanted - vec2((slanted.x / 0.39).round().clamp(-1, 1) * 0.39, 0)).length()
  stray = (at - vec2(0.52, 0.52)).length() - 0.17
  min(stone, min(max(pod, peas), stray)) + (noise(at * 9) - 0.5) * 0.05
}
