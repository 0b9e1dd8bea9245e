// A slow, plain painter, which works out one pixel at a time from the world and shares no code with
// paint/picture. It's for a sheet at rest, and leaves out the seal and a replay's falling pea.
import shading { Rgb, Rgba, Vec2 }
import test_tabs { TestColor }
import ../board { Board }
import ../funnel { Funnel }
import ../palette { Palette }
import ../sheet { Sheet }
import ../vine { Vine }
import ../world { World }
import ./air
import ./blossom
import ./brush { Mark }
import ./foliage
import ./glassware
import ./paper { Scene, grain }
import ./pegs { below_corner }
import ./shower
import ./stain { Stain }
import ./veil { Veil }

// What's too slow to work out for each pixel, by the numbers of the sheet's hills and vines.
pub type Model { veils: List<Veil>, stems: List<List<Mark>>, blossoms: List<List<Mark>> }

pub fn Model.new(sheet: Sheet) -> Model {
  palette = sheet.season.palette()
  veils = sheet.hills.map(hill => {
    var rain = Veil()
    rain.catch_up(shower.peas_of(hill), hill.age)
    rain
  })

  stems = sheet.vines.map(vine => below_blossom(vine, palette))
  Model { veils, stems, blossoms: sheet.vines.map(vine => blossom.marks(vine, palette)) }
}

fn below_blossom(vine: Vine, palette: Palette) -> List<Mark> {
  blossom.florets(vine, palette) + foliage.marks(vine, palette) + blossom.stalk(vine, palette)
}

// One place on the paper, and the color that it has so far.
type Spot { at: Vec2, scene: Scene, color: Rgb }

fn Spot.cover(edit self, paint: Rgba) { @color = @color.mix(paint.rgb(), paint.a) }

fn Spot.cover_with_marks(edit self, marks: [Mark], age: F32, haze: F32 = 0) {
  for mark in marks {
    if (mark.base - @at).length() > mark.span.length() * 1.5 + mark.radius + 5 { continue }
    paint = brush.paint_at(mark, @at, age, @scene)
    @cover(paint.rgb().mix(@scene.palette.paper, haze).with_alpha(paint.a))
  }
}

fn Spot.cover_with_pegs(edit self, board: Board) {
  for row in 0..28 {
    for rights in 0..=row {
      peg = board.place(F32(rights) - F32(row) / 2, F32(row) + below_corner)
      alpha = @scene.coverage(1.8 - (@at - peg).length()) * 0.55 * @scene.palette.glaze.sqrt()
      @cover(@scene.palette.stem.with_alpha(alpha))
    }
  }
}

pub fn Model.color(self, world: World, pixel: Vec2, window: Vec2) -> TestColor {
  at = world.gaze.view.top_left + pixel / window * world.gaze.view.size
  scene = Scene(world.sheet, world.gaze.view.size.y / window.y)
  var spot = Spot { at, scene, color: scene.sky(at) }
  @paint_sheet(edit spot, world.sheet)
  if world.gaze.replay is some(replay) { @paint_replay(edit spot, world.sheet, replay.vine) }
  shown = (spot.color * grain(at, pixel / window)).to_srgb() * 255
  TestColor { r: byte(shown.r), g: byte(shown.g), b: byte(shown.b), a: 255 }
}

fn byte(level: F32) -> Int { level.round().to_int_clamped(0, 255) }

// Of two hills, the one that stands lower on the paper is the nearer.
fn Model.paint_sheet(self, edit spot: Spot, sheet: Sheet) {
  (at, scene) = (spot.at, copy spot.scene)
  if scene.sky(at) != scene.washed_sky(at) {
    for index, vine in sheet.vines {
      for mark in @blossoms[index] {
        spot.cover(scene.washed_sky(at).with_alpha(brush.washing_at(mark, at, vine.age)))
      }
    }
  }

  spot.cover_with_marks(air.geese(sheet), 0)
  depths = List.filled_by(sheet.hills.size, number => (sheet.hills[number].board.ground, number))
  for (_, number) in depths.sorted() {
    hill = sheet.hills[number]
    rain = veil.alpha_at(@veils[number], at, hill.board, hill.wetness())
    spot.cover(scene.soak(hill.ink, 0.75).with_alpha(rain * scene.palette.glaze))
    nearness = sheet.nearness(hill.board)
    spot.cover(stain.paint_at(Stain(hill, nearness), at, scene))
    haze = (1 - nearness) * (1 - hill.wetness()) * 0.24
    for index, vine in sheet.vines {
      if vine.board == hill.board { spot.cover_with_marks(@stems[index], vine.age, haze) }
    }
  }

  spot.cover_with_marks(air.drifters(sheet), 0)
  for index, vine in sheet.vines { spot.cover_with_marks(@blossoms[index], vine.age) }
}

// All else fades, and the vine is in front at full strength, with the hill that its pea fell on.
fn Model.paint_replay(self, edit spot: Spot, sheet: Sheet, number: Size) {
  (at, scene, vine) = (spot.at, copy spot.scene, sheet.vines[number])
  hill = sheet.hills.first_where(hill => hill.pour.sprouts.has(vine.route)) else panic("it fell")
  spot.cover(scene.sunless_sky(at).with_alpha(1 - 0.15 * scene.palette.glaze))
  spot.cover(stain.paint_at(Stain(hill, 0.7), at, scene))
  spot.cover_with_pegs(hill.board)
  funnel = Funnel { spout: hill.board.spout, ink: hill.ink, level: 0 }
  spot.cover(glassware.paint_at(funnel, at, scene))
  spot.cover_with_marks(@stems[number], vine.age)
  spot.cover_with_marks(@blossoms[number], vine.age)
}
