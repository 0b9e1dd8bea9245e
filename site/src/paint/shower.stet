// The peas that are in the air.
import gpu
import graphics { RenderPass }
import shading { Quad, Rgb, Rgba, Vec2, smoothstep, vec2, white }
import ../hill { Hill }
import ../pea { Pea, depth_after, fall_seconds }
import ../ridge { Ridge }
import ./paper { Scene }

pub fn peas_of(hill: Hill) -> gpu.Buffer<Pea> {
  routes = hill.pour.routes
  gpu.Buffer.of(List.filled_by(routes.size, number => Pea.new(routes[number], number)))
}

pub fn draw(edit pass: RenderPass, peas: gpu.Buffer<Pea>, hill: Hill, scene: Scene) {
  (ridge, ink, age) = (Ridge(hill), hill.ink, hill.age)
  radius = 1.5 + hill.board.scale() * 1.4
  pass.draw_quads(
    peas,
    :alpha,
    pea => quad(pea, age - pea.released, ridge, radius + scene.pixel),
    (pixel, pea) => {
      offset = (pixel.uv * 2 - 1) * (radius + scene.pixel)
      shade(scene.soak(ink, 1.35 + pea.lane * 0.7), offset, radius, scene)
    },
  )
}

// A pea has no size until it leaves the funnel, and it melts away as it sinks into the heap.
fn quad(pea: Pea, seconds: F32, ridge: Ridge, radius: F32) -> Quad {
  if not (0 < seconds < fall_seconds) { return Quad.square(Vec2.zero(), 0) }
  depth = depth_after(seconds)
  at = ridge.board.place(pea.across(depth), depth)
  Quad.square(at, radius * smoothstep(14, 0, ridge.depth_of(at)))
}

// A wet bead, with a glint at its top left. `offset` is from its center.
pub fn shade(color: Rgb, offset: Vec2, radius: F32, scene: Scene) -> Rgba {
  glint = smoothstep(0.55, 0.05, (offset / radius + vec2(0.3, 0.35)).length())
  color.mix(white, glint * 0.45).with_alpha(scene.coverage(radius - offset.length()))
}
