// What drifts through the air in each season. It has no state, since the time says where it all is.
import shading { Rgb, Vec2, direction, fract, random, sin, smoothstep, vec2, white }
import ../palette { Season }
import ./brush { Mark, Outline }
import ./paper { Scene }

const geese_in_a_skein = 7

// These marks are all fully grown from the start.
const long_ago: F32 = -1

fn scrap(base: Vec2, span: Vec2, radius: F32, color: Rgb) -> Mark {
  Mark { shape: :blade, base, span, radius, color, tip_color: color, born: long_ago }
}

// A skein of geese crosses the sky about once a minute.
pub fn geese(scene: Scene) -> List<Mark> {
  var wings = List<Mark>()
  crossing = fract(scene.time / 70 + 0.03)
  leader = vec2(crossing * (scene.size.x + 700) - 30, scene.size.y * (0.36 - crossing * 0.32))
  color = scene.palette.stem.mix(scene.palette.paper, 0.1)
  for number in 0..geese_in_a_skein {
    behind = vec2(-32, if number % 2 == 0 { 19 } else { -7 }) * F32((number + 1) / 2)
    at = leader + behind + direction(scene.time * 0.5 + F32(number) * 2) * 4
    beat = sin(scene.time * 4 + F32(number)) * 0.45 + 0.35
    for side in [F32(-1), 1] {
      wings.push(Mark {
        ..scrap(at, direction(-beat) * vec2(side, 1) * 12, 1.3, color),
        bend: side * -0.16,
      })
    }
  }

  wings
}

pub fn drifters(season: Season, scene: Scene) -> List<Mark> {
  (inks, pink) = (scene.palette.inks, scene.palette.petals[0].mix(white, 0.4))
  match season {
    :spring => List.filled_by(12, number => tumbling(number, pink, 12, scene))
    :summer => []
    :autumn => List.filled_by(14, number => tumbling(number, inks[number % 3], 17, scene))
    :night => List.filled_by(40, number => firefly(number, scene))
    :winter => List.filled_by(160, number => snowflake(number, scene))
  }
}

// Where something is that the wind carries down the sheet, and how much of it shows. It dwindles
// away at the bottom, and starts again from the top.
fn on_the_wind(number: Int, scene: Scene) -> (Vec2, F32) {
  fallen = fract(random(number * 3) + scene.time * (0.02 + random(number * 3 + 1) * 0.025))
  across = random(number * 3 + 2) + (fallen - 0.5) * 0.2
  at = vec2(across, fallen) * scene.size + vec2(sin(scene.time * 0.8 + F32(number)) * 16, 0)
  (at, smoothstep(0, 0.05, fallen * (1 - fallen)))
}

fn tumbling(number: Int, color: Rgb, full_length: F32, scene: Scene) -> Mark {
  (at, shown) = on_the_wind(number, scene)
  (length, spin) = (full_length * shown, scene.time * (random(number) + 0.4) + F32(number))
  mark = scrap(at, direction(spin) * length, length * (0.22 + sin(spin * 1.7) * 0.12), color)
  Mark { ..mark, outline: Outline { skew: 1.3, roundness: 1.2 }, bend: 0.1 }
}

fn snowflake(number: Int, scene: Scene) -> Mark {
  (at, shown) = on_the_wind(number, scene)
  brush.dot(at, (1 + random(number * 3 + 1) * 1.8) * shown, white, long_ago)
}

fn firefly(number: Int, scene: Scene) -> Mark {
  home = vec2(random(number * 3), 0.6 + random(number * 3 + 1) * 0.4) * scene.size
  phase = scene.time * (0.2 + random(number * 3 + 2) * 0.2) + F32(number)
  at = home + vec2(sin(phase) * 50, sin(phase * 1.7) * 24)
  brush.dot(at, smoothstep(-0.2, 0.9, sin(phase * 4)) * 2.2, scene.palette.pollen, long_ago)
}
