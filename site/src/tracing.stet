// All that it takes to paint a finished sheet again. The peas aren't in it, since they're the draws
// from its seed. A blossom's place is, since that depended on what had sprouted before it.
import json { Json }
import shading { Vec2, vec2 }
import ./board { Board }
import ./hill { Hill }
import ./palette { InkId, Season }
import ./rules/route { Route }
import ./sheet { Sheet }
import ./vine { Vine }

// The hills are in the order that they were begun, and the flowers in the order that they sprouted.
pub data Tracing {
  season: Season,
  size: Point,
  sun: Point,
  margin: F32,
  seed: u64,
  hills: List<TracedHill>,
  flowers: List<TracedFlower>,
}

// `batch` says which of the seed's draws are its peas. Older pages don't have it.
pub data TracedHill { spout: Point, ground: F32, pitch: F32, ink: InkId, batch: Size? = none }
pub data TracedFlower { hill: Size, route: Route, crown: Point }
pub data Point { x: F32, y: F32 }

pub Tracing is Json

fn point(at: Vec2) -> Point { Point { x: at.x, y: at.y } }

pub fn Point.vec2(self) -> Vec2 { vec2(@x, @y) }

pub fn TracedHill.board(self) -> Board {
  Board { spout: @spout.vec2(), ground: @ground, pitch: @pitch }
}

// On an older page, the hills have the batches in order.
pub fn Tracing.batch_of(self, number: Size) -> Size { @hills[number].batch else number }

fn trace_hill(hill: Hill, batch: Size, season: Season) -> TracedHill {
  Board { spout, ground, pitch } = hill.board
  TracedHill { spout: point(spout), ground, pitch, ink: season.id_of(hill.ink), batch }
}

fn trace_flower(vine: Vine) -> TracedFlower {
  TracedFlower { hill: vine.hill, route: vine.route, crown: point(vine.crown) }
}

spec fn is_at(traced: Point, at: Vec2) -> Bool {
  identical(traced.x, at.x) and identical(traced.y, at.y)
}

// Whether it has this sheet's paper, seed and hills, and begins with the flowers that have
// sprouted.
pub spec fn Tracing.is_of(self, sheet: Sheet) -> Bool {
  @season == sheet.season
    and is_at(@size, sheet.size)
    and is_at(@sun, sheet.sun)
    and identical(@margin, sheet.margin)
    and @seed == sheet.seed
    and @hills.size == sheet.hills.size
    and @flowers.size >= sheet.vines.size
    and (every number, hill in sheet.hills {
      is_at(@hills[number].spout, hill.board.spout)
        and identical(@hills[number].ground, hill.board.ground)
        and identical(@hills[number].pitch, hill.board.pitch)
        and @batch_of(number) == sheet.batches[number]
    })
    and every number, vine in sheet.vines {
      @flowers[number].hill == vine.hill
        and @flowers[number].route == vine.route
        and is_at(@flowers[number].crown, vine.crown)
    }
}

pub spec fn Tracing.is_finished_as(self, sheet: Sheet) -> Bool {
  @is_of(sheet)
    and sheet.vines.size == @flowers.size
    and sheet.hills.all(hill => hill.pour.landed == 2000)
}

// A sheet that's made from another's tracing is that same picture, at a later time.
pub proof fn a_page_is_its_picture(painted: Sheet, tracing: Tracing, reopened: Sheet) {
  require tracing.is_of(painted) and tracing.is_finished_as(reopened)

  claim reopened.follows(painted) and reopened.hills.size == painted.hills.size
}

// The sheet as it will be once its last pea has landed.
pub fn Tracing.new(sheet: Sheet) -> Tracing {
  claim result.is_of(sheet)

  var finished = copy sheet
  while not finished.hills.all(hill => hill.pour.is_over()) { finished.advance(1.0 / 60) }

  Tracing {
    season: sheet.season,
    size: point(sheet.size),
    sun: point(sheet.sun),
    margin: sheet.margin,
    seed: sheet.seed,
    hills: List.filled_by(sheet.hills.size, number => {
      trace_hill(sheet.hills[number], sheet.batches[number], sheet.season)
    }),
    flowers: finished.vines.map(trace_flower),
  }
}

// Whether the sheet that this was made from has gone on just as it foresaw.
pub fn Tracing.has_kept_up(self, sheet: Sheet) -> Bool {
  @hills.size == sheet.hills.size
    and @margin == sheet.margin
    and @flowers.starts_with(sheet.vines.map(trace_flower))
}

// The finished sheet, or none if no sheet could have been like this.
pub fn Tracing.sheet(self) -> Sheet? {
  claim if result is some(poured) { @is_finished_as(poured) }

  if @is_in_proportion() { Sheet.from_tracing(self) } else { none }
}

// Whether it's a sheet's shape, and has everything on its paper. These bounds are wider than any
// that a sheet comes near, so that rounding never loses a real picture.
fn Tracing.is_in_proportion(self) -> Bool {
  700 < @size.x < 2300
    and 700 < @size.y < 2300
    and 0 <= @margin < 1e9
    and @is_on_paper(@sun)
    and @flowers.all(flower => @is_on_paper(flower.crown))
    and @hills.all(hill => {
      @is_on_paper(hill.spout)
        and hill.spout.y + 50 < hill.ground < @size.y
        and 5 < hill.pitch < 200
    })
}

fn Tracing.is_on_paper(self, at: Point) -> Bool {
  (at.x - @size.x / 2).abs() < (@size.x / 2 + @margin) * 1.01 and 0 < at.y < @size.y
}
