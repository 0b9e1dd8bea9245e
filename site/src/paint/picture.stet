// Paints the world, from the sky to the nearest hill.
import browser
import gpu
import graphics { Frame, RenderPass }
import ../hill { Hill }
import ../world { World }
import ./paper { Scene, grain }
import ./stain { Stain }

pub fn draw(world: World, canvas: HTMLCanvasElement) {
  frame = Frame.new(canvas)
  sheet = world.sheet
  scene = Scene {
    palette: sheet.season.palette(),
    size: sheet.size,
    sun: sheet.sun,
    pixel: world.view().size.y / F32(frame.height),
  }

  frame.render_to_screen(scene.palette.paper, (edit pass) => {
    pass.camera = world.view()
    pass.fill(pixel => scene.sky(pixel.position_2d()))
    for hill in sheet.hills {
      draw_hill(edit pass, hill, sheet.nearness(hill.board), scene)
    }

    pass.fill_with_alpha(:multiply, pixel => grain(pixel.position_2d(), pixel.uv).opaque())
  })
}

fn draw_hill(edit pass: RenderPass, hill: Hill, nearness: F32, scene: Scene) {
  stain = Stain(hill, nearness)
  pass.draw_quads(
    gpu.Buffer.of([stain.quad()]),
    :alpha,
    quad => quad,
    (pixel, _) => stain.color_at(pixel.position_2d(), scene),
  )
}
