// The peas that are in the air.
import gpu
import graphics { RenderPass }
import shading { Quad, Rgb, Rgba, Vec2, smoothstep, vec2, white }
import ../hill { Hill }
import ../pea { Pea, depth_after, fall_seconds }
import ./paper { Scene }
import ./stain { Stain, soak }

pub fn peas_of(hill: Hill) -> gpu.Buffer<Pea> {
  routes = hill.pour.routes
  gpu.Buffer.of(List.filled_by(routes.size, number => Pea.new(routes[number], number)))
}

pub fn draw(edit pass: RenderPass, peas: gpu.Buffer<Pea>, age: F32, stain: Stain, scene: Scene) {
  radius = 1.5 + stain.board.scale() * 1.4
  pass.draw_quads(
    peas,
    :alpha,
    pea => quad(pea, age - pea.released, stain, radius + scene.pixel),
    (pixel, pea) => {
      offset = (pixel.uv * 2 - 1) * (radius + scene.pixel)
      shade(soak(scene.palette.paper, stain.ink, 1.35 + pea.lane * 0.7), offset, radius, scene)
    },
  )
}

// A pea has no size until it leaves the funnel, and it melts away as it sinks into the heap.
fn quad(pea: Pea, seconds: F32, stain: Stain, radius: F32) -> Quad {
  if not (0 < seconds < fall_seconds) { return Quad.square(Vec2.zero(), 0) }
  depth = depth_after(seconds)
  at = stain.board.place(pea.across(depth), depth)
  sunk = at.y - stain.board.ground + stain.height_at(at.x)
  Quad.square(at, radius * smoothstep(14, 0, sunk))
}

// A wet bead, with a glint at its top left. `offset` is from its center.
pub fn shade(color: Rgb, offset: Vec2, radius: F32, scene: Scene) -> Rgba {
  glint = smoothstep(0.55, 0.05, (offset / radius + vec2(0.3, 0.35)).length())
  color.mix(white, glint * 0.45).with_alpha(scene.coverage(radius - offset.length()))
}
