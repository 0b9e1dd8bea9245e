// Paints the world, from the sky to the nearest hill. picking.stet keeps to the same order.
import browser
import gpu
import graphics { Frame, RenderPass }
import ../funnel { Funnel }
import ../palette { Palette }
import ../pea { Pea }
import ../replay { Replay }
import ../sheet { Sheet }
import ../vine { Vine }
import ../world { World }
import ./air
import ./blossom
import ./brush { Mark }
import ./foliage
import ./glassware
import ./lucky_pea
import ./paper { Scene, grain, rising_mist }
import ./pegs { Pegs }
import ./seal
import ./shower
import ./stain { Stain }
import ./veil { Veil }

// What the GPU keeps for one hill.
type Layer { peas: gpu.Buffer<Pea>, veil: Veil, is_complete: Bool = false }

// What it keeps for one vine.
type Plant { foliage: gpu.Buffer<Mark>, blossom: gpu.Buffer<Mark> }

fn Plant.new(vine: Vine, palette: Palette) -> Plant {
  below =
    blossom.florets(vine, palette) + foliage.marks(vine, palette) + blossom.stalk(vine, palette)
  Plant { foliage: gpu.Buffer.of(below), blossom: gpu.Buffer.of(blossom.marks(vine, palette)) }
}

// All of this is worked out from the world, so a new Picture catches up with any world in a frame.
pub type Picture {
  pegs: Pegs,
  layers: List<Layer> = [],
  plants: List<Plant> = [],
  serial: Int = 0,
  removals_seen: Size = 0,
}

pub fn Picture.new() -> Picture { Picture { pegs: Pegs() } }

fn Picture.catch_up(edit self, world: World) {
  if @serial != world.serial {
    (@layers, @plants, @serial, @removals_seen) = ([], [], world.serial, 0)
  }

  // Plants are quick to make again, but a sheet's veils aren't. A hill may have come and gone
  // before it had a layer.
  for number in world.sheet.removals[@removals_seen..] {
    if number < @layers.size { @layers.remove(number) }
    @plants.clear()
    @removals_seen += 1
  }

  for hill in world.sheet.hills[@layers.size..] {
    @layers.push(Layer { peas: shower.peas_of(hill), veil: Veil() })
  }

  for number, hill in world.sheet.hills {
    edit layer = @layers[number]
    if not layer.is_complete { layer.veil.catch_up(layer.peas, hill.age) }
    layer.is_complete = hill.pour.is_over()
  }

  palette = world.sheet.season.palette()
  for vine in world.sheet.vines[@plants.size..] { @plants.push(Plant(vine, palette)) }
}

pub fn Picture.draw(edit self, world: World, canvas: HTMLCanvasElement) {
  @catch_up(world)
  frame = Frame.new(canvas)
  sheet = world.sheet
  scene = Scene(sheet, world.gaze.view.size.y / F32(frame.height))

  frame.render_to_screen(scene.palette.paper, (edit pass) => {
    pass.camera = world.gaze.view
    @draw_sheet(edit pass, sheet, scene)
    seal.draw(edit pass, world.seal, scene)
    if world.preview() is some((board, presence)) {
      @pegs.draw(edit pass, board, presence, scene, opacity: 0.5)
    }

    glassware.draw(edit pass, world.funnels(), scene)
    if world.gaze.replay is some(replay) { @draw_replay(edit pass, replay, sheet, scene) }
    if world.clearing is some(progress) { draw_clearing(edit pass, sheet, progress) }
    draw_grain(edit pass)
  })
}

// Just the world's paper, for an album that has no page to show.
pub fn draw_bare_paper(world: World, canvas: HTMLCanvasElement) {
  Frame.new(canvas).render_to_screen(world.sheet.season.palette().paper, (edit pass) => {
    pass.camera = world.gaze.view
    draw_grain(edit pass)
  })
}

fn draw_grain(edit pass: RenderPass) {
  pass.fill_with_alpha(:multiply, pixel => grain(pixel.position_2d(), pixel.uv).opaque())
}

fn Picture.draw_sheet(self, edit pass: RenderPass, sheet: Sheet, scene: Scene) {
  // Each hill is painted once, from the back to the front, whichever was poured first.
  claim Picture.draw_hill.calls.size == sheet.hills.size
  claim before Picture.draw_hill(number: next) {
    sheet.far_to_near().get(Picture.draw_hill.calls.size) == next
  }

  claim every number, vine in sheet.vines {
    number < @plants.size and brush.draw(marks: @plants[number].blossom, age: vine.age) called
  }

  pass.fill(pixel => scene.sky(pixel.position_2d()))
  for number, vine in sheet.vines {
    if scene.is_sun_near(vine.crown, vine.reach() * 2) {
      brush.wash_around(edit pass, @plants[number].blossom, vine.age, scene)
    }
  }

  draw_air(edit pass, air.geese(sheet), scene)
  for number in sheet.far_to_near() { @draw_hill(edit pass, sheet, number, scene) }
  draw_air(edit pass, air.drifters(sheet), scene)

  // No hill hides a blossom, so that every one can be touched.
  for number, vine in sheet.vines {
    brush.draw(edit pass, @plants[number].blossom, vine.age, scene)
  }
}

fn draw_air(edit pass: RenderPass, marks: [Mark], scene: Scene) {
  brush.draw(edit pass, gpu.Buffer.of(marks), 0, scene, opacity: scene.dawning)
}

fn Picture.draw_hill(self, edit pass: RenderPass, sheet: Sheet, number: Size, scene: Scene) {
  // It has its own veil, pegs, peas and heap.
  spec own = sheet.hills[number]
  claim number < @layers.size and Veil.draw(@layers[number].veil, board: own.board) called
  claim Pegs.draw(board: own.board) called
  claim own.pour.is_over() or shower.draw(peas: @layers[number].peas, hill: own) called
  claim before Stain.new(stained) { identical(stained, own) }
  claim Stain.draw called

  // Every one of its vines is painted with it, and no others.
  claim every index, vine in sheet.vines {
    vine.hill != number
      or (index < @plants.size and brush.draw(marks: @plants[index].foliage, age: vine.age) called)
  }

  claim brush.draw.calls.size == sheet.vines.count(vine => vine.hill == number)

  hill = sheet.hills[number]
  layer = @layers[number]
  nearness = sheet.nearness(hill.board)
  layer.veil.draw(edit pass, hill.board, hill.ink, hill.wetness(), scene)
  Stain(hill, nearness).draw(edit pass, scene)
  @pegs.draw(edit pass, hill.board, hill.presence_of_pegs(), scene)
  if not hill.pour.is_over() { shower.draw(edit pass, layer.peas, hill, scene) }

  haze = (1 - nearness) * (1 - hill.wetness()) * 0.24
  for index, vine in sheet.vines {
    if vine.hill == number {
      brush.draw(edit pass, @plants[index].foliage, vine.age, scene, haze)
    }
  }
}

// The rest of the picture fades into the sky, and the vine's own hill and pegs come back.
fn Picture.draw_replay(self, edit pass: RenderPass, replay: Replay, sheet: Sheet, scene: Scene) {
  // All that comes back is that one pea's work, or its hill's.
  spec own = sheet.vines[replay.vine]
  claim before Stain.new(stained) { identical(stained, sheet.hills[own.hill]) }
  claim Stain.draw called
  claim Pegs.draw(board: own.board) called and lucky_pea.draw(vine: own) called
  claim brush.draw(marks: @plants[replay.vine].foliage, opacity: replay.presence) called
  claim brush.draw(marks: @plants[replay.vine].blossom, opacity: replay.presence) called

  (vine, presence) = (sheet.vines[replay.vine], replay.presence)
  plant = @plants[replay.vine]
  stain = Stain(sheet.hills[vine.hill], 0.7, opacity: presence)
  funnel = Funnel { spout: vine.board.spout, ink: vine.ink, level: 0, opacity: presence }

  hush = presence * (1 - 0.15 * scene.palette.glaze)
  pass.fill_with_alpha(:alpha, pixel => scene.sunless_sky(pixel.position_2d()).with_alpha(hush))
  stain.draw(edit pass, scene)
  @pegs.draw(edit pass, vine.board, presence, scene, opacity: 0.55)
  glassware.draw(edit pass, [funnel], scene)
  brush.draw(edit pass, plant.foliage, vine.age, scene, opacity: presence)
  brush.draw(edit pass, plant.blossom, vine.age, scene, opacity: presence)
  lucky_pea.draw(edit pass, replay, vine, scene)
}

// The mist is the color of the next sheet's paper, which can then take its place unseen.
fn draw_clearing(edit pass: RenderPass, sheet: Sheet, progress: F32) {
  color = sheet.season.next().palette().paper
  pass.fill_with_alpha(
    :alpha,
    pixel => color.with_alpha(rising_mist(pixel.position_2d(), pixel.uv, progress)),
  )
}
