// A slow, plain painter, which works out one pixel at a time from the world and shares no code with
// paint/picture. It leaves out pegs, falling peas, funnels, the seal and a replay's golden line.
import shading { Vec2 }
import test_tabs { TestColor }
import ../hill { Hill }
import ../palette { Palette }
import ../sheet { Sheet }
import ../vine { Vine }
import ../world { World }
import ./air
import ./blossom
import ./brush { Mark }
import ./foliage
import ./paper { Scene, grain }
import ./shower
import ./stain { Stain }
import ./veil { Veil }

type Coat = rain(Hill, Veil) | ink(Stain) | strokes(marks: List<Mark>, age: F32, haze: F32)

// The coats of paint, from the first to the last.
pub type Model { coats: List<Coat> }

// The whole picture. Of two hills, the one that stands lower on the paper is the nearer.
pub fn Model.new(sheet: Sheet) -> Model {
  palette = sheet.season.palette()
  var coats: List<Coat> = [:strokes(air.geese(sheet), 0, 0)]
  for hill in sheet.hills.sorted_by(hill => hill.board.ground) {
    var rain = Veil()
    rain.catch_up(shower.peas_of(hill), hill.age)
    nearness = sheet.nearness(hill.board)
    coats.push(:rain(hill, rain))
    coats.push(:ink(Stain(hill, nearness)))
    for vine in sheet.vines.filter(vine => vine.board == hill.board) {
      coats.push(
        :strokes(
          below_blossom(vine, palette),
          vine.age,
          (1 - nearness) * (1 - hill.wetness()) * 0.24,
        )
      )
    }
  }

  coats.push(:strokes(air.drifters(sheet), 0, 0))
  for vine in sheet.vines {
    coats.push(:strokes(blossom.marks(vine, palette), vine.age, 0))
  }

  Model { coats }
}

fn below_blossom(vine: Vine, palette: Palette) -> List<Mark> {
  blossom.florets(vine, palette) + foliage.marks(vine, palette) + blossom.stalk(vine, palette)
}

// The color of the pixel whose middle is at `uv`, in a window that's 1,000 high.
pub fn Model.color(self, world: World, uv: Vec2) -> TestColor {
  (at, scene) =
    (world.view.top_left + uv * world.view.size, Scene(world.sheet, world.view.size.y / 1000))
  var color = scene.sky(at)
  for coat in @coats {
    match coat {
      :rain(hill, rain) => {
        alpha = veil.alpha_at(rain, at, hill.board, hill.wetness()) * scene.palette.glaze
        color = color.mix(scene.soak(hill.ink, 0.75), alpha)
      }
      :ink(ink) => {
        paint = stain.paint_at(ink, at, scene)
        color = color.mix(paint.rgb(), paint.a)
      }
      :strokes(marks, age, haze) => for mark in marks {
        if (mark.base - at).length() > mark.span.length() * 1.5 + mark.radius + 2 { continue }
        paint = brush.paint_at(mark, at, age, scene)
        color = color.mix(paint.rgb().mix(scene.palette.paper, haze), paint.a)
      }
    }
  }

  shown = (color * grain(at, uv)).to_srgb() * 255
  TestColor { r: byte(shown.r), g: byte(shown.g), b: byte(shown.b), a: 255 }
}

fn byte(level: F32) -> Int { level.round().to_int_clamped(0, 255) }
