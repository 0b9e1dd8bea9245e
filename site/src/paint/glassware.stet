// The funnels, which are glass, so that the peas can be seen draining out of them.
import gpu
import graphics { RenderPass }
import shading { Quad, Rgba, Vec2, abs, direction, fract, mix, noise, smoothstep, vec2 }
import ../funnel { Funnel }
import ./paper { Scene }

const height: F32 = 66
const mouth_radius: F32 = 36

pub fn draw(edit pass: RenderPass, funnels: [Funnel], scene: Scene) {
  pass.draw_quads(
    gpu.Buffer.of(funnels),
    :alpha,
    funnel => Quad.square(funnel.spout - vec2(0, height / 2), height),
    (pixel, funnel) => color_at(funnel, pixel.position_2d(), scene),
  )
}

// A narrow neck, which flares into a cone.
fn radius_at(up: F32) -> F32 {
  flare = (up - 22 + (up - 22).hypot(5)) / 2
  mix(4.5, mouth_radius, flare / (height - 22))
}

fn inside_ellipse(at: Vec2, radii: Vec2) -> F32 {
  share = (at / radii).length() + 0.001
  share * (1 - share) / ((at / (radii * radii)).length() + 0.0001)
}

fn color_at(funnel: Funnel, at: Vec2, scene: Scene) -> Rgba {
  local = (at - funnel.spout).rotate(direction(-funnel.tilt))
  up = -local.y
  in_cone = min((radius_at(up) - abs(local.x)) * 0.85, min(up + 2, height - up))
  in_mouth = inside_ellipse(vec2(local.x, up - height), vec2(mouth_radius + 1, 7))
  inside = max(in_cone, in_mouth)

  is_filled = scene.coverage(funnel.level.sqrt() * (height - 9) - up + noise(local * 0.3) * 3 - 3)
  peas = scene.soak(funnel.ink, 0.65 + gap_between_peas(local, funnel.level) * 1.5)
  glint = smoothstep(0.12, 0.04, abs(local.x / radius_at(up) + 0.55)) * smoothstep(24, 40, up)
  contents = scene.palette.paper.mix(peas, is_filled * (1 - glint * 0.5))

  weight = 1.3 + noise(local * 0.08) * 1.4
  line = max(scene.coverage(weight - inside), scene.coverage(0.7 - abs(in_mouth - 0.7)))
  alpha = scene.coverage(inside) * mix(0.6, 1, max(line, is_filled))
  contents.mix(scene.palette.stem, line).with_alpha(alpha * funnel.opacity)
}

// How far this place is from the middle of a pea, in staggered rows that sink as the funnel drains.
fn gap_between_peas(local: Vec2, level: F32) -> F32 {
  row = local.y / 5 + level * 22
  (vec2(fract(local.x / 5.6 + row.floor() / 2), fract(row)) - 0.5).length()
}
