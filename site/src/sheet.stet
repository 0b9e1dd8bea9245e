// One sheet of paper, and the hills that have been poured on it.
import random { Rng }
import shading { Camera2d, Vec2, clamp, mix, saturate, sqrt, vec2 }
import ./board { Board }
import ./bouquet { room_to_flower }
import ./clearance { flowerless_foot }
import ./hill { Hill, peas_per_hill }
import ./palette { InkId, Season }
import ./rules/pour { Pour }
import ./rules/route { Route, after_draws, are_next_draws }
import ./tracing { Tracing }
import ./vine { Vine, full_grown_age }

// Each hill costs the GPU some time in every frame.
pub const most_hills = 24

// The hills are in the order that they were begun, and the vines in the order that they sprouted.
pub type Sheet {
  pub readonly season: Season,
  pub readonly size: Vec2,
  pub readonly sun: Vec2,
  // How much paper has been added to each side, for hills that were poured there.
  pub readonly margin: F32 = 0,
  pub readonly hills: List<Hill> = [],
  pub readonly vines: List<Vine> = [],
  // A sheet may stay up for years. Within hours, an F32 would be too coarse to count frames.
  pub readonly age: F64 = 0,
  // Its own generator's draws come in batches, of a hill's worth each. `batches` says which each
  // hill has, and `rngs` has the generator as it was at the start of each, as far as it has got.
  pub readonly batches: List<Size> = [],
  rngs: List<Rng>,
  pub readonly seed: u64,
  // The number that each hill had as it was taken back, so that what the GPU keeps can go too.
  pub readonly removals: List<Size> = [],
}
  claim @batches.size == @hills.size <= 24
  // Each hill's peas are a whole batch of draws, just as they fell, and no two hills share one.
  claim every number, hill in @hills {
    are_next_draws(hill.pour.routes, after_hills(random.new(@seed), @batches[number]))
  }
  claim every later in 0..@batches.size {
    every earlier in 0..later { @batches[earlier] != @batches[later] }
  }
  claim @rngs.size > 0
    and every batch, rng in @rngs { rng == after_hills(random.new(@seed), batch) }
  // Each hill's vines are its sprouts, one for one, and they climb among that hill's own pegs.
  claim every number, hill in @hills { routes_on(@vines, number) == hill.pour.sprouts }
  claim every vine in @vines {
    vine.hill < @hills.size and identical(vine.board, @hills[vine.hill].board)
  }

spec fn routes_on(vines: [Vine], hill: Int) -> [Route] {
  vines.filter(vine => vine.hill == hill).map(vine => vine.route)
}

spec fn after_hills(rng: Rng, count: Int) -> Rng {
  if count <= 0 { rng } else { after_draws(after_hills(rng, count - 1), peas_per_hill) }
}

// Whether this is the same sheet at a later time, with the same draws and every hill that it had.
// Its blossoms are where they were.
pub spec fn Sheet.follows(self, earlier: Sheet) -> Bool {
  @seed == earlier.seed
    and @batches.starts_with(earlier.batches)
    and every number, hill in earlier.hills { @hills[number].follows(hill) }
    and keeps_places(@vines, earlier.vines)
}

spec fn keeps_places(vines: [Vine], earlier: [Vine]) -> Bool {
  vines.size >= earlier.size and every number, vine in earlier {
    vines[number].hill == vine.hill
      and vines[number].route == vine.route
      and identical(vines[number].crown, vine.crown)
  }
}

// Whether this is the earlier sheet with just that hill and its vines gone. Every other vine is as
// it was, on the same hill.
pub spec fn Sheet.is_without(self, earlier: Sheet, gone: Int) -> Bool {
  others = earlier.vines.filter(vine => vine.hill != gone)
  0 <= gone < earlier.hills.size
    and @season == earlier.season
    and @seed == earlier.seed
    and identical(@size, earlier.size)
    and identical(@sun, earlier.sun)
    and identical(@margin, earlier.margin)
    and identical(@hills, earlier.hills[..gone] + earlier.hills[gone + 1..])
    and @batches == earlier.batches[..gone] + earlier.batches[gone + 1..]
    and @vines.size == others.size
    and every number, vine in @vines {
      identical(vine, Vine { ..others[number], hill: vine.hill })
        and @batches[vine.hill] == earlier.batches[others[number].hill]
    }
}

// A sheet is cut to the window's shape, within reason, and always has the same area.
pub fn Sheet.new(edit rng: Rng, season: Season, aspect: F32) -> Sheet {
  // It's blank, and has the first generator that it was dealt.
  claim result.hills.is_empty()
  claim random.new.calls.size == 1 and last random.new returned dealt and dealt == result.rngs[0]

  stretch = sqrt(clamp(aspect, 0.4, 3))
  size = vec2(stretch, 1 / stretch) * 1265
  sun = vec2(0.15 + F32(rng.float()) * 0.7, 0.17 + F32(rng.float()) * 0.12) * size
  seed = rng.next()
  Sheet { season, size, sun, rngs: [random.new(seed)], seed }
}

// Pours a tracing's hills again from its seed. Returns none if one's batch is another's or is past
// a sheet's last, or if its flowers aren't just their odd peas.
pub fn Sheet.from_tracing(tracing: Tracing) -> Sheet? {
  claim if result is some(poured) { tracing.is_finished_as(poured) }

  sheet = try with_traced_hills(tracing)
  var hills = copy sheet.hills, vines = List<Vine>()
  for edit hill in hills { hill.dry() }
  for flower in tracing.flowers {
    hill = try hills.get(flower.hill)
    vines.push(Vine {
      hill: flower.hill,
      board: hill.board,
      ink: hill.ink,
      route: flower.route,
      crown: flower.crown.vec2(),
      age: full_grown_age,
    })
  }

  for number, hill in hills {
    own = vines.filter(vine => vine.hill == number).map(vine => vine.route)
    if own != hill.pour.sprouts { return none }
  }

  Sheet { ..sheet, hills, vines }
}

// A tracing's sheet, before any of its peas has landed.
fn with_traced_hills(tracing: Tracing) -> Sheet? {
  claim if result is some(poured) { tracing.is_of(poured) }

  var sheet = Sheet {
    season: tracing.season,
    size: tracing.size.vec2(),
    sun: tracing.sun.vec2(),
    margin: tracing.margin,
    age: F64(full_grown_age),
    rngs: [random.new(tracing.seed)],
    seed: tracing.seed,
  }

  for number, traced in tracing.hills {
    batch = tracing.batch_of(number)
    if sheet.is_full() or batch >= most_hills or sheet.batches.has(batch) { return none }
    sheet.pour_batch(batch, traced.board(), traced.ink)
  }

  sheet
}

// The sheet with its margins.
fn Sheet.paper(self) -> Camera2d {
  Camera2d { top_left: vec2(-@margin, 0), size: @size + vec2(@margin * 2, 0) }
}

// If the window changes shape, it shows the whole sheet, with more paper around it. A taller
// window lifts the sheet clear of the tray.
pub fn Sheet.view(self, aspect: F32) -> Camera2d {
  size = vec2(aspect, 1) * max(@size.y, @paper().size.x / aspect)
  lift = min(size.y - @size.y, size.y * flowerless_foot)
  Camera2d { top_left: (@size - size) * vec2(0.5, 1) + vec2(0, lift), size }
}

// The same view, unless a blossom would be behind a tray that takes this share of the window's
// height. Then the sheet is lifted, and made smaller if that isn't enough.
pub fn Sheet.view_above(self, tray: F32, aspect: F32) -> Camera2d {
  usual = @view(aspect)
  lowest = @vines.map(vine => vine.crown.y + vine.reach() * 1.4).max() else 0
  if lowest <= usual.top_left.y + usual.size.y * (1 - tray) { return usual }

  size = vec2(aspect, 1) * max(usual.size.y, lowest / (1 - tray))
  Camera2d { top_left: vec2((@size.x - size.x) / 2, lowest - size.y * (1 - tray)), size }
}

// If this place is beside the sheet, widens the sheet to all the paper that the window shows.
pub fn Sheet.widen_to(edit self, at: Vec2, aspect: F32) {
  claim @follows(old self)

  overhang = max(-at.x, at.x - @size.x)
  if overhang > @margin { @margin = max(overhang, -@view(aspect).top_left.x) }
}

// The composer leaves this much room above its funnels, for their flowers and the page's title.
pub fn Sheet.headroom(self) -> F32 { max(@size.y * 0.21 - 65, 125) }

// The y of the ground, as `nearness` goes from 0.0 for the farthest hills to 1.0 for the nearest.
pub fn Sheet.ground_at(self, nearness: F32) -> F32 {
  mix(min(@size.y * 0.68, @headroom() + @usual_fall() * 1.1), @size.y * 0.97, nearness)
}

pub fn Sheet.nearness(self, board: Board) -> F32 {
  saturate((board.ground - @ground_at(0)) / (@ground_at(1) - @ground_at(0)))
}

// A tall sheet has steep hills, as a hanging scroll does.
pub fn Sheet.usual_fall(self) -> F32 { min(@size.y * 0.54, 660) }
pub fn Sheet.usual_pitch(self) -> F32 { min(16 + @size.x / 68, 44) }

fn numbers(count: Size) -> List<Size> { List.filled_by(count, number => number) }

// The numbers of the vines that are in bloom.
pub fn Sheet.luckiest_first(self) -> List<Size> {
  open = numbers(@vines.size).filter(number => @vines[number].is_in_bloom())
  open.sorted_by(number => -@vines[number].route.stray())
}

// The hills' numbers, in the order that they cover each other.
pub fn Sheet.far_to_near(self) -> List<Size> {
  claim result.size == @hills.size and every number in 0..@hills.size { result.has(number) }
  claim every later in 1..result.size {
    not (@hills[result[later - 1]].board.ground > @hills[result[later]].board.ground)
  }

  numbers(@hills.size).sorted_by(number => @hills[number].board.ground)
}

pub fn Sheet.is_full(self) -> Bool { @hills.size >= most_hills }

// Whether every pea has landed, and every blossom has opened.
pub fn Sheet.is_still(self) -> Bool {
  @hills.all(hill => hill.pour.is_over()) and @vines.all(vine => vine.is_in_bloom())
}

// Returns the new hill's number, or none if the sheet is full.
pub fn Sheet.pour(edit self, board: Board, ink: InkId, delay: F32 = 0) -> Size? {
  claim @follows(old self)
  claim (result is none) == (old @hills.size == 24)
  claim if result is some(number) {
    number == old @hills.size
      and @hills.size == number + 1
      and identical(@hills[number].board, board)
  } else {
    identical(self, old self)
  }

  // It gets the first batch that isn't on the sheet. So no hill can be thrown away for a luckier
  // one, and a funnel's place, ink and time have no say.
  claim if result is some(number) {
    every skipped in 0..@batches[number] { (old @batches).has(skipped) }
  }

  if @is_full() { return none }
  var batch: Size = 0
  while @batches.has(batch) { batch += 1 }
  @pour_batch(batch, board, ink, delay)
  @hills.size - 1
}

fn Sheet.pour_batch(edit self, batch: Size, board: Board, ink: InkId, delay: F32 = 0) {
  proved require not @is_full() and not @batches.has(batch)

  claim identical(self, Sheet { ..old self, hills: @hills, batches: @batches, rngs: @rngs })
  claim @follows(old self) and @batches == old @batches + [batch]
  claim identical(@hills[old @hills.size].board, board)

  while @rngs.size <= batch {
    var rng = copy @rngs[@rngs.size - 1]
    _ = Pour.new(edit rng, peas_per_hill)
    @rngs.push(rng)
  }

  var rng = copy @rngs[batch]
  @hills.push(Hill.new(edit rng, board, @season.palette().inks[ink], delay))
  @batches.push(batch)
  if @rngs.size == batch + 1 { @rngs.push(rng) }
}

// Takes a hill away with its vines. Its batch is then free for the next hill that's poured.
pub fn Sheet.take_back(edit self, number: Size) {
  proved require number < @hills.size

  claim @is_without(old self, number)

  @hills.remove(number)
  @batches.remove(number)
  @removals.push(number)
  @vines = vines_without(@vines, number)
}

// The hills after this one move up a place, so their vines have to be told.
fn vines_without(vines: [Vine], hill: Size) -> List<Vine> {
  claim every other: Int {
    routes_on(result, other) == routes_on(vines, if other < hill { other } else { other + 1 })
  }

  spec others = vines.filter(vine => vine.hill != hill)
  claim result.size == others.size and every number, vine in others {
    identical(result[number], Vine {
      ..vine,
      hill: if vine.hill > hill { vine.hill - 1 } else { vine.hill },
    })
  }

  var kept = List<Vine>()
  for vine in vines {
    if vine.hill != hill {
      kept.push(Vine { ..vine, hill: if vine.hill > hill { vine.hill - 1 } else { vine.hill } })
    }
  }

  kept
}

// Time passes for all but the peas.
pub fn Sheet.grow(edit self, seconds: F32) {
  claim @follows(old self)

  @age += F64(seconds)
  for edit vine in @vines { vine.grow(seconds) }
  prove every number in 0..@hills.size {
    routes_on(@vines, number) == routes_on(old @vines, number)
  } by {
    age_changes_no_route(@vines, old @vines, number)
  }
}

proof fn age_changes_no_route(older: [Vine], younger: [Vine], hill: Int) {
  require older.size == younger.size
  require every at, vine in older {
    vine.hill == younger[at].hill and vine.route == younger[at].route
  }

  claim routes_on(older, hill) == routes_on(younger, hill)

  if older.size > 0 {
    age_changes_no_route(older[..older.size - 1], younger[..older.size - 1], hill)
  }
}

pub fn Sheet.advance(edit self, seconds: F32) {
  claim @follows(old self)

  @grow(seconds)
  for number in 0..@hills.size { @advance_hill(number, seconds) }
}

fn Sheet.advance_hill(edit self, number: Size, seconds: F32) {
  claim @follows(old self)

  (sprouted, paper) = (@hills[number].pour.sprouts.size, @paper())
  @hills[number].advance(seconds)
  hill = @hills[number]
  plant(edit @vines, number, hill, hill.pour.sprouts[sprouted..], paper)
}

// This can't take the Sheet, whose claims don't hold until each new sprout has its vine.
fn plant(edit vines: List<Vine>, number: Size, hill: Hill, sprouts: [Route], paper: Camera2d) {
  claim keeps_places(vines, old vines)
  claim routes_on(vines, number) == routes_on(old vines, number) + sprouts
  claim every other: Int {
    other == number or routes_on(vines, other) == routes_on(old vines, other)
  }

  for route in sprouts {
    vine = Vine { hill: number, board: hill.board, ink: hill.ink, route, crown: hill.board.spout }
    vines.push(Vine { ..vine, crown: room_to_flower(vine, vines, paper) })
  }
}
