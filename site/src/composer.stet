// What composes the picture while nobody else does. It carries one funnel across the sheet, from
// the far peaks to the near ones. It chooses where to pour, and has no say in where the peas go.
import random { Rng }
import shading { mix, vec2 }
import ./board { Board }
import ./hill { pour_seconds }
import ./palette { ink_count }
import ./sheet { Sheet, headroom }

pub const hills_in_a_range = 12
const moving_seconds: F32 = 2.2

// `plan` has a board for each hill of the range, and `begun` of them are on the sheet. `clock` is
// the seconds since the funnel set off for the latest.
pub type Composer { plan: List<Board>, begun: Size = 0, clock: F32 = 0 }

pub fn Composer.new(edit rng: Rng, sheet: Sheet) -> Composer {
  var plan = List<Board>()
  for _ in 0..hills_in_a_range { plan.push(next_board(edit rng, sheet, plan)) }
  Composer { plan }
}

fn next_board(edit rng: Rng, sheet: Sheet, earlier: [Board]) -> Board {
  nearness = F32(earlier.size) / (hills_in_a_range - 1)
  ground = sheet.ground_at(nearness.pow(1.15))

  // The hills in front are lower, so that they don't hide the range.
  height = sheet.usual_fall() * (mix(1.1, 0.72, nearness) + F32(rng.float()) * 0.3)
  y = max(ground - height, headroom * (1 + F32(rng.float()) * 0.7))
  x = if earlier.is_empty() {
    sheet.size.x * (0.38 + F32(rng.float()) * 0.24)
  } else {
    open_place(edit rng, sheet.size.x, earlier)
  }

  Board { spout: vec2(x, y), ground, pitch: sheet.usual_pitch() * (0.8 + F32(rng.float()) * 0.4) }
}

// The least crowded of a few places across the sheet.
fn open_place(edit rng: Rng, width: F32, earlier: [Board]) -> F32 {
  places = List.filled_by(12, _ => width * (0.05 + F32(rng.float()) * 0.9))
  places.min_by(x => crowding(x, width, earlier)) else panic("there are places to choose from")
}

// The latest hills count for most, since a new one in front would hide them.
fn crowding(x: F32, width: F32, earlier: [Board]) -> F32 {
  var total: F32 = 0
  for board in earlier {
    total = total * 0.8 + ((x - board.spout.x).abs() / width * -9).exp()
  }

  total
}

pub fn Composer.advance(edit self, edit sheet: Sheet, seconds: F32) {
  @clock += seconds
  is_free = @begun == 0 or @clock >= moving_seconds + pour_seconds + 1
  if is_free and @begun < @plan.size {
    sheet.pour(@plan[@begun], @begun % ink_count, delay: moving_seconds)
    @begun += 1
    @clock = 0
  }
}
