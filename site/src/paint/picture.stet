// Paints the world, from the sky to the nearest hill.
import browser
import gpu
import graphics { Frame, RenderPass }
import ../hill { Hill }
import ../pea { Pea }
import ../world { World }
import ./glassware
import ./paper { Scene, grain }
import ./pegs { Pegs }
import ./shower
import ./stain { Stain }
import ./veil { Veil }

// What the GPU keeps for one hill.
type Layer { peas: gpu.Buffer<Pea>, veil: Veil, is_complete: Bool = false }

// All of this is worked out from the world, so a new Picture catches up with any world in a frame.
pub type Picture { pegs: Pegs, layers: List<Layer> = [] }

pub fn Picture.new() -> Picture { Picture { pegs: Pegs() } }

fn Picture.catch_up(edit self, world: World) {
  for hill in world.sheet.hills[@layers.size..] {
    @layers.push(Layer { peas: shower.peas_of(hill), veil: Veil() })
  }

  for number, hill in world.sheet.hills {
    edit layer = @layers[number]
    if not layer.is_complete { layer.veil.catch_up(layer.peas, hill.age) }
    layer.is_complete = hill.pour.is_over()
  }
}

pub fn Picture.draw(edit self, world: World, canvas: HTMLCanvasElement) {
  @catch_up(world)
  frame = Frame.new(canvas)
  sheet = world.sheet
  scene = Scene {
    palette: sheet.season.palette(),
    size: sheet.size,
    sun: sheet.sun,
    pixel: world.view().size.y / F32(frame.height),
  }

  frame.render_to_screen(scene.palette.paper, (edit pass) => {
    pass.camera = world.view()
    pass.fill(pixel => scene.sky(pixel.position_2d()))
    for number, hill in sheet.hills {
      @draw_hill(edit pass, hill, @layers[number], sheet.nearness(hill.board), scene)
    }

    glassware.draw(edit pass, world.funnels(), scene)
    pass.fill_with_alpha(:multiply, pixel => grain(pixel.position_2d(), pixel.uv).opaque())
  })
}

fn Picture.draw_hill(
  self,
  edit pass: RenderPass,
  hill: Hill,
  layer: Layer,
  nearness: F32,
  scene: Scene,
) {
  stain = Stain(hill, nearness)
  layer.veil.draw(edit pass, stain, hill.wetness(), scene)
  stain.draw(edit pass, scene)
  @pegs.draw(edit pass, hill.board, hill.presence_of_pegs(), scene)
  if not hill.pour.is_over() { shower.draw(edit pass, layer.peas, hill.age, stain, scene) }
}
