// The red seal that's stamped on a finished picture. It's carved with a bell, and one stray sprout.
import gpu
import graphics { RenderPass }
import shading { Quad, Vec2, abs, exp, noise, smoothstep, srgb, vec2 }
import ./paper { Scene }

const cinnabar = srgb(0xc2301f)
const side: F32 = 54

pub fn place(sheet_size: Vec2) -> Vec2 { vec2(sheet_size.x - side, side) }

// It comes down onto the paper as `pressed` goes from 0.0 to 1.0.
pub fn draw(edit pass: RenderPass, pressed: F32, scene: Scene) {
  if pressed == 0 { return }
  pass.draw_quads(
    gpu.Buffer.of([
      Quad.rectangle(place(scene.size), vec2(side, side) * (1.6 - pressed * 0.6), 0.03),
    ]),
    :alpha,
    quad => quad,
    (pixel, _) => cinnabar.with_alpha(
      scene.coverage(inside_paste(pixel.uv * 2 - 1) * side / 2) * pressed
    ),
  )
}

// `at` runs from -1.0 to 1.0 across the stone.
fn inside_paste(at: Vec2) -> F32 {
  stone = 0.14 - (at.abs() - 0.78).max(Vec2.zero()).length()
  x = at.x + 0.22
  bell = exp(x * x * -14) * 1.1
  curve = max(abs(0.58 - bell - at.y) / (bell * x * 28).hypot(1), abs(at.x) - 0.68) - 0.055
  stem = (at - vec2(0.52, at.y.clamp(-0.3, 0.55))).length() - 0.045
  flower = (at - vec2(0.52, -0.42)).length() - 0.18
  min(min(stone, curve), min(stem, flower)) + (noise(at * 9) - 0.5) * 0.05
}
