// One sheet in the window, on the easel or as a page of the album, and how time and a touch move it
// on. Nothing here needs a GPU: paint/ draws it.
import random { Rng }
import shading { Vec2, saturate, smoothstep, vec2 }
import ./album { AlbumPage }
import ./authorship { Authorship }
import ./board { Board }
import ./composer { Composer }
import ./funnel { Funnel }
import ./gaze { Gaze }
import ./hand { Hand }
import ./hill { pour_seconds }
import ./palette { InkId, ink_count }
import ./sheet { Sheet }

part world/clearing, world/pouring

// How long the composer's finished picture stays up after its last flower or replay, and how long
// the mist then takes to cover it.
const admiring_seconds: F32 = 25
const clearing_seconds: F32 = 3
const hurrying_speed: F32 = 4

pub type World {
  pub readonly sheet: Sheet,
  // This tells the sheet from the others that have been in its place. The easel counts its sheets,
  // and the album counts the pages that it has shown.
  pub readonly serial: Int = 0,
  pub readonly gaze: Gaze,
  // Each of these goes from 0.0 to 1.0, as the picture is stamped and as it's cleared away.
  pub readonly seal: F32 = 0,
  pub readonly clearing: F32? = none,
  seconds_admired: F32 = 0,
  composer: Composer,
  // These are switched on and off from the tray.
  pub paints_by_itself: Bool = true,
  pub is_hurrying: Bool = false,
  // The ink that the viewer will pour next.
  pub ink: InkId = 3,
  pub readonly authorship: Authorship = Authorship(:fresh),
  // Whether the viewer has agreed to lose this sheet. desk.stet asks them.
  has_consent: Bool = false,
  rng: Rng,
}
  // A replay never outlasts its vine's sheet.
  claim if @gaze.replay is some(replay) { replay.vine < @sheet.vines.size }
  claim if @gaze.last_replayed is some(vine) { vine < @sheet.vines.size }
  // Each hill was poured by the composer or the viewer, or came from the album.
  claim every number in @authorship.own_hills { number < @sheet.hills.size }
  claim @sheet.hills.size
    == @composer.begun + @authorship.own_hills.size + @authorship.origin.hills()
  // The mist never rises over the viewer's picture without their consent, which is good for one
  // sheet only.
  claim if @clearing is none {
    not @has_consent
  } else {
    (@sheet.hills.size == @composer.begun
        and @authorship.pours == 0
        and @authorship.origin is :fresh)
      or @has_consent
  }

pub fn World.new(seed: Int, aspect: F32) -> World {
  claim Sheet.new.calls.size == 1
  claim never uses Sheet.pour

  var rng = random.new(seed)
  sheet = Sheet.new(edit rng, :spring, aspect)
  composer = Composer.new(edit rng, sheet)
  World { gaze: Gaze(sheet, aspect), sheet, composer, rng }
}

// The page opens eight seconds in, so that the first thing on it is a shower of peas.
pub fn World.opening(seed: Int, aspect: F32) -> World {
  // It doesn't look for a luckier seed.
  claim before World.new(tried, _) { tried == seed and not World.new called }

  var world = World.new(seed, aspect)
  for _ in 0..16 { world.advance(0.5) }
  world
}

// A page of the album, to look at and to replay, in the same window as this world.
pub fn World.for_page(self, kept: AlbumPage, serial: Int) -> World {
  claim kept.tracing.is_finished_as(result.sheet)

  sheet = kept.sheet()
  World {
    gaze: @gaze.for_page(sheet),
    authorship: Authorship(:page(sheet.hills.size)),
    sheet,
    serial,
    seal: if kept.is_sealed { 1 } else { 0 },
    composer: Composer.idle(),
    rng: random.new(0),
  }
}

pub fn World.resize(edit self, aspect: F32, tray: F32 = 0) { @gaze.resize(@sheet, aspect, tray) }

// ## Time

pub fn World.advance(edit self, seconds: F32) {
  // A sheet keeps all of its hills until the mist has covered it.
  claim @sheet.follows(old @sheet) or (old @clearing is not none and @sheet.hills.is_empty())
  claim Sheet.new.calls.size <= 1

  // Once the composer has finished with a sheet, time adds no hill to it.
  claim if old @is_range_finished() {
    (@is_range_finished() and @sheet.hills.size == old @sheet.hills.size)
      or (old @clearing is not none and @sheet.hills.is_empty())
  }

  // None of the composer's hills is ever listed as the viewer's.
  claim @authorship.own_hills == old @authorship.own_hills
    or (@authorship.own_hills.is_empty() and @sheet.hills.is_empty())

  // Unasked, the mist rises only over a whole range that the composer painted by itself.
  claim if old @clearing is none and @clearing is not none {
    @paints_by_itself
      and @authorship.pours == 0
      and @authorship.origin is :fresh
      and @composer.is_done(@sheet)
      and @sheet.hills.all(hill => hill.pour.landed == 2000)
  }

  // The pouring waits for a replay, so that the viewer misses nothing. Nothing pours on a page.
  is_waiting = @gaze.replay is not none or @authorship.is_page()
  @gaze.advance(@sheet, seconds)
  if @seal > 0 or @seconds_admired > 3 { @seal = saturate(@seal + seconds * 3) }
  if is_waiting { return @sheet.grow(seconds) }

  painting_seconds = if @is_hurrying { seconds * hurrying_speed } else { seconds }
  @sheet.advance(painting_seconds)
  @composer.advance(painting_seconds)
  if @paints_by_itself { @composer.pour_when_ready(edit @sheet) }
  if @composer.is_done(@sheet) and @sheet.is_still() { @admire(seconds) }

  if @clearing is some(progress) {
    if progress < 1 { @clearing = progress + seconds / clearing_seconds } else { @begin_sheet() }
  }
}

fn World.admire(edit self, seconds: F32) {
  // While the composer is stopped, the count goes only as far as the seal.
  if @paints_by_itself or @seal == 0 { @seconds_admired += seconds }
  is_wanted = not @paints_by_itself or @authorship.is_viewers() or @gaze.is_pressing()
  if @seconds_admired > admiring_seconds and not is_wanted { @clear() }
}

// Whether painting by itself has nothing more to add to this sheet.
pub spec fn World.is_range_finished(self) -> Bool { @composer.is_done(@sheet) }

// A sealed picture that's the viewer's stays until they take a fresh sheet.
pub fn World.awaits_fresh_sheet(self) -> Bool { @seal > 0 and @authorship.is_viewers() }

// A copy's picture has a page already, until it's poured on.
pub fn World.has_earned_page(self) -> Bool {
  @authorship.pours > 0 or (@seal > 0 and @authorship.origin is :fresh)
}

// ## Touching

pub fn World.point(edit self, uv: Vec2) { @gaze.point(uv) }
pub fn World.press(edit self, uv: Vec2) { @gaze.press(uv) }
pub fn World.withdraw(edit self) { @gaze.withdraw() }
pub fn World.end_replay(edit self) { @gaze.end_replay() }

// Whether this is the earlier world with no pointer on it, and no other change.
pub spec fn World.is_withdrawn_from(self, earlier: World) -> Bool {
  identical(self, World { ..earlier, gaze: @gaze }) and @gaze.is_withdrawn_from(earlier.gaze)
}

pub fn World.release(edit self) {
  claim @sheet.follows(old @sheet)

  flower = @flower_under_hand()
  hand = copy @gaze.hand else return
  @gaze.withdraw()
  if hand.press is none or @clearing is not none { return }

  if flower is some(vine) {
    @start_replay(vine)
  } else if @gaze.replay is not none {
    @end_replay()
  } else if not @authorship.is_page() {
    @place_funnel(hand.board(@sheet))
  }
}

pub fn World.flower_under_hand(self) -> Size? { @gaze.flower_under_hand(@sheet) }

pub fn World.replay_next(edit self) {
  if @clearing is none and @gaze.next_to_replay(@sheet) is some(vine) { @start_replay(vine) }
}

fn World.start_replay(edit self, vine: Size) {
  proved require vine < @sheet.vines.size

  @gaze.start_replay(vine)
  @seconds_admired = 0
}
