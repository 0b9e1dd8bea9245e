// Paints the world, from the sky to the nearest hill.
import browser
import gpu
import graphics { Frame, RenderPass }
import ../palette { Palette }
import ../pea { Pea }
import ../ridge { Ridge }
import ../sheet { Sheet }
import ../vine { Vine }
import ../world { World }
import ./blossom
import ./brush { Mark }
import ./foliage
import ./glassware
import ./paper { Scene, grain }
import ./pegs { Pegs }
import ./shower
import ./stain { Stain }
import ./veil { Veil }

// What the GPU keeps for one hill.
type Layer { peas: gpu.Buffer<Pea>, veil: Veil, is_complete: Bool = false }

// What it keeps for one vine.
type Plant { foliage: gpu.Buffer<Mark>, blossom: gpu.Buffer<Mark> }

fn Plant.new(vine: Vine, palette: Palette) -> Plant {
  below =
    blossom.florets(vine, palette) + foliage.marks(vine, palette) + blossom.stalk(vine, palette)
  Plant { foliage: gpu.Buffer.of(below), blossom: gpu.Buffer.of(blossom.marks(vine, palette)) }
}

// All of this is worked out from the world, so a new Picture catches up with any world in a frame.
pub type Picture { pegs: Pegs, layers: List<Layer> = [], plants: List<Plant> = [] }

pub fn Picture.new() -> Picture { Picture { pegs: Pegs() } }

fn Picture.catch_up(edit self, world: World) {
  for hill in world.sheet.hills[@layers.size..] {
    @layers.push(Layer { peas: shower.peas_of(hill), veil: Veil() })
  }

  for number, hill in world.sheet.hills {
    edit layer = @layers[number]
    if not layer.is_complete { layer.veil.catch_up(layer.peas, hill.age) }
    layer.is_complete = hill.pour.is_over()
  }

  palette = world.sheet.season.palette()
  for vine in world.sheet.vines[@plants.size..] { @plants.push(Plant(vine, palette)) }
}

pub fn Picture.draw(edit self, world: World, canvas: HTMLCanvasElement) {
  @catch_up(world)
  frame = Frame.new(canvas)
  sheet = world.sheet
  scene = Scene {
    palette: sheet.season.palette(),
    size: sheet.size,
    sun: sheet.sun,
    pixel: world.view().size.y / F32(frame.height),
  }

  frame.render_to_screen(scene.palette.paper, (edit pass) => {
    pass.camera = world.view()
    pass.fill(pixel => scene.sky(pixel.position_2d()))
    for number in sheet.far_to_near() { @draw_hill(edit pass, sheet, number, scene) }

    // No hill hides a blossom, so that every one can be touched.
    for number, vine in sheet.vines {
      brush.draw(edit pass, @plants[number].blossom, vine.age, scene)
    }

    if world.preview() is some(board) { @pegs.draw(edit pass, board, 1, scene, opacity: 0.35) }
    glassware.draw(edit pass, world.funnels(), scene)
    pass.fill_with_alpha(:multiply, pixel => grain(pixel.position_2d(), pixel.uv).opaque())
  })
}

fn Picture.draw_hill(self, edit pass: RenderPass, sheet: Sheet, number: Size, scene: Scene) {
  hill = sheet.hills[number]
  layer = @layers[number]
  nearness = sheet.nearness(hill.board)
  layer.veil.draw(edit pass, hill.board, hill.ink, hill.wetness(), scene)
  Stain { ridge: Ridge(hill), ink: hill.ink, strength: 0.6 + nearness * 0.65 }.draw(
    edit pass,
    scene,
  )
  @pegs.draw(edit pass, hill.board, hill.presence_of_pegs(), scene)
  if not hill.pour.is_over() { shower.draw(edit pass, layer.peas, hill, scene) }

  haze = (1 - nearness) * (1 - hill.wetness()) * 0.3
  for index, vine in sheet.vines {
    if vine.hill == number {
      brush.draw(edit pass, @plants[index].foliage, vine.age, scene, haze)
    }
  }
}
