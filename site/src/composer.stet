// The composer is what pours while "Paint by itself" is on. It carries one funnel across the sheet,
// from the far peaks to the near ones. It chooses where to pour, and has no say in where peas go.
import math { tau }
import random { Rng }
import shading { mix, sin, smoothstep, vec2 }
import ./board { Board }
import ./funnel { Funnel }
import ./hill { pour_seconds }
import ./palette { ink_count }
import ./sheet { Sheet }

pub const hills_in_a_range = 11
const moving_seconds: F32 = 2.2
const seconds_per_hill = moving_seconds + pour_seconds + 1

// `plan` has a board for each hill of the range, and `begun` of them are on the sheet. The last of
// those is the sheet's hill number `latest`, and the funnel set off for it `clock` seconds ago.
pub type Composer {
  plan: List<Board>,
  pub readonly begun: Size = 0,
  latest: Size? = none,
  clock: F32 = 0,
}
  claim @begun <= @plan.size

pub fn Composer.new(edit rng: Rng, sheet: Sheet) -> Composer {
  var plan = List<Board>()
  for _ in 0..hills_in_a_range { plan.push(next_board(edit rng, sheet, plan)) }
  Composer { plan }
}

// One that has nothing to pour.
pub fn Composer.idle() -> Composer { Composer { plan: [] } }

fn next_board(edit rng: Rng, sheet: Sheet, earlier: [Board]) -> Board {
  nearness = F32(earlier.size) / (hills_in_a_range - 1)
  ground = sheet.ground_at(nearness.pow(1.15))

  // The hills in front are lower, so that they don't hide the range.
  height = sheet.usual_fall() * (mix(1, 0.66, nearness) + F32(rng.float()) * 0.46)
  y = max(ground - height, sheet.headroom() + F32(rng.float()) * 80)
  x = if earlier.is_empty() {
    sheet.size.x * (0.38 + F32(rng.float()) * 0.24)
  } else {
    open_place(edit rng, sheet.size.x, earlier)
  }

  Board { spout: vec2(x, y), ground, pitch: sheet.usual_pitch() * (0.82 + F32(rng.float()) * 0.5) }
}

// The least crowded of a few places across the sheet.
fn open_place(edit rng: Rng, width: F32, earlier: [Board]) -> F32 {
  places = List.filled_by(12, _ => width * (0.05 + F32(rng.float()) * 0.9))
  places.min_by(x => crowding(x, width, earlier)) else panic("there are places to choose from")
}

// The latest hills count for most, since a new one in front would hide them.
fn crowding(x: F32, width: F32, earlier: [Board]) -> F32 {
  var total: F32 = 0
  for board in earlier {
    total = total * 0.8 + ((x - board.spout.x).abs() / width * -9).exp()
  }

  total
}

pub fn Composer.is_done(self, sheet: Sheet) -> Bool { @begun == @plan.size or sheet.is_full() }

pub fn Composer.advance(edit self, seconds: F32) { @clock += seconds }

pub fn Composer.pour_when_ready(edit self, edit sheet: Sheet) {
  is_free = @begun == 0 or @clock >= seconds_per_hill
  if is_free and not @is_done(sheet) {
    @latest = sheet.pour(@plan[@begun], @begun % ink_count, delay: moving_seconds)
    @begun += 1
    @clock = 0
  }
}

// The viewer is about to take this hill back. All the room that they make on a full sheet is
// theirs, so the rest of the plan is given up.
pub fn Composer.allow_for_taking_back(edit self, sheet: Sheet, number: Size) {
  if @latest is some(latest) and latest > number { @latest = latest - 1 }
  if sheet.is_full() { @plan.truncate(@begun) }
}

// The funnel swings as it's carried to its next hill, and fills with the new color on the way. It
// fades if it has nowhere left to go.
pub fn Composer.funnel(self, sheet: Sheet) -> Funnel? {
  arrived = sheet.hills[try @latest].funnel()
  from = if @begun > 1 { @plan[@begun - 2].spout } else { vec2(arrived.spout.x, -20) }
  progress = smoothstep(0, moving_seconds, @clock)
  Funnel {
    spout: from.mix(arrived.spout, progress) - vec2(0, progress * (1 - progress) * 130),
    ink: arrived.ink,
    level: arrived.level * progress,
    tilt: arrived.tilt + sin(progress * tau) * (arrived.spout.x - from.x) / sheet.size.x * 0.5,
    opacity: smoothstep(2, 1, @clock - seconds_per_hill),
  }
}
