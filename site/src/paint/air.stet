// What drifts through the air in each season. It has no state, since the time says where it all is.
import math { tau }
import shading { Rgb, Vec2, direction, fract, random, sin, smoothstep, vec2, white }
import ../sheet { Sheet }
import ./brush { Mark, Outline }

const geese_in_a_skein = 7

// These marks are all fully grown from the start.
const long_ago: F32 = -1

fn scrap(base: Vec2, span: Vec2, radius: F32, color: Rgb) -> Mark {
  Mark { shape: :blade, base, span, radius, color, tip_color: color, born: long_ago }
}

// How far something that goes at `rate` has got, less any whole laps. They're taken off before it's
// made an F32, which keeps it precise however old the sheet is.
fn progress(sheet: Sheet, rate: F32, lap: F64) -> F32 {
  F32((sheet.age * F64(rate)).floor_mod(lap))
}

fn angle(sheet: Sheet, radians_a_second: F32) -> F32 { progress(sheet, radians_a_second, tau) }

// A skein of geese crosses the sky about once a minute.
pub fn geese(sheet: Sheet) -> List<Mark> {
  var wings = List<Mark>()
  crossing = fract(progress(sheet, 1, 70) / 70 + 0.03)
  leader = vec2(crossing * (sheet.size.x + 700) - 30, sheet.size.y * (0.36 - crossing * 0.32))
  palette = sheet.season.palette()
  color = palette.stem.mix(palette.paper, 0.1)
  for number in 0..geese_in_a_skein {
    behind = vec2(-32, if number % 2 == 0 { 19 } else { -7 }) * F32((number + 1) / 2)
    at = leader + behind + direction(angle(sheet, 0.5) + F32(number) * 2) * 4
    beat = sin(angle(sheet, 4) + F32(number)) * 0.45 + 0.35
    for side in [F32(-1), 1] {
      wings.push(Mark {
        ..scrap(at, direction(-beat) * vec2(side, 1) * 12, 1.3, color),
        bend: side * -0.16,
      })
    }
  }

  wings
}

pub fn drifters(sheet: Sheet) -> List<Mark> {
  palette = sheet.season.palette()
  (inks, pink) = (palette.inks, palette.petals[0].mix(white, 0.4))
  match sheet.season {
    :spring => List.filled_by(12, number => tumbling(number, pink, 12, sheet))
    :summer => []
    :autumn => List.filled_by(14, number => tumbling(number, inks[number % 3], 17, sheet))
    :night => List.filled_by(40, number => firefly(number, sheet))
    :winter => List.filled_by(160, number => snowflake(number, sheet))
  }
}

// Where something is that the wind carries down the sheet, and how much of it shows. It dwindles
// away at the bottom, and starts again from the top.
fn on_the_wind(number: Int, sheet: Sheet) -> (Vec2, F32) {
  fallen = fract(random(number * 3) + progress(sheet, 0.02 + random(number * 3 + 1) * 0.025, 1))
  across = random(number * 3 + 2) + (fallen - 0.5) * 0.2
  at = vec2(across, fallen) * sheet.size + vec2(sin(angle(sheet, 0.8) + F32(number)) * 16, 0)
  (at, smoothstep(0, 0.05, fallen * (1 - fallen)))
}

fn tumbling(number: Int, color: Rgb, full_length: F32, sheet: Sheet) -> Mark {
  (at, shown) = on_the_wind(number, sheet)
  length = full_length * shown

  // In ten turns it flips over 17 times.
  spin = progress(sheet, random(number) + 0.4, tau * 10) + F32(number)
  mark = scrap(at, direction(spin) * length, length * (0.22 + sin(spin * 1.7) * 0.12), color)
  Mark { ..mark, outline: Outline { skew: 1.3, roundness: 1.2 }, bend: 0.1 }
}

fn snowflake(number: Int, sheet: Sheet) -> Mark {
  (at, shown) = on_the_wind(number, sheet)
  brush.dot(at, (1 + random(number * 3 + 1) * 1.8) * shown, white, long_ago)
}

fn firefly(number: Int, sheet: Sheet) -> Mark {
  home = vec2(random(number * 3), 0.6 + random(number * 3 + 1) * 0.4) * sheet.size

  // Its path closes after ten swings from side to side.
  phase = progress(sheet, 0.2 + random(number * 3 + 2) * 0.2, tau * 10) + F32(number)
  at = home + vec2(sin(phase) * 50, sin(phase * 1.7) * 24)
  glow = smoothstep(-0.2, 0.9, sin(phase * 4))
  brush.dot(at, glow * 2.2, sheet.season.palette().pollen, long_ago)
}
