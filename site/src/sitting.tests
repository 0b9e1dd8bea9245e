// For tests of the album that need no browser: a desk, and the pages that one would be storing.
import shading { vec2 }
import ./album { Album, AlbumPage }
import ./desk { Desk, Input }
import ./keeping { Errand, Keeper }
import ./world { World }

// `errands` are those of the latest frame.
pub data Sitting {
  desk: Desk,
  keeper: Keeper = Keeper(),
  stored: Map<Text, AlbumPage> = Map(),
  errands: List<Errand> = [],
  now: Moment,
}

pub fn Sitting.new(seed: Int = 7, aspect: F32 = 1.6) -> Sitting {
  now = Moment.checked_from_ms(0) else panic("it's a moment")
  var sitting = Sitting { desk: Desk(World.opening(seed, aspect), "first"), now }
  sitting.read_album()
  sitting
}

// A sitting whose album has so many pages of the viewer's. Each has one more hill than the last.
pub fn with_pages(count: Int) -> Sitting {
  var sitting = Sitting()
  for number in 0..count {
    sitting.send(List.filled(number + 1, Input.pour_somewhere))
    sitting.reload()
  }

  sitting
}

fn Sitting.read_album(edit self) { @desk.take_album(@album()) }

pub fn Sitting.reload(edit self, seed: Int = 7, aspect: F32 = 1.6) {
  @now += 1s
  @desk = Desk(World.opening(seed, aspect), "{@now}")
  @keeper = Keeper()
  @read_album()
}

pub fn Sitting.album(self) -> Album { Album(@stored.values()) }

pub fn Sitting.frame(edit self, seconds: F32 = 0.25) {
  @desk.advance(seconds)
  @now += 250ms
  @errands = @keeper.errands(@desk, @now)
  for errand in copy @errands {
    :keep(kept) = errand else continue
    @stored[kept.id] = kept
    for dropped in @album().surplus() { _ = @stored.swap_remove(dropped.id) }
    @read_album()
  }
}

pub fn Sitting.run_for(edit self, seconds: Int) {
  for _ in 0..seconds * 4 { @frame() }
}

pub fn Sitting.send(edit self, inputs: [Input]) {
  for input in inputs {
    if @desk.apply(input) is some(id) {
      _ = @stored.swap_remove(id)
      @read_album()
    }
  }

  @frame()
}

// The hills and the flowers on each page, from the newest.
pub fn Sitting.tallies(self) -> List<(Int, Int)> {
  @album().pages.map(kept => (Int(kept.tracing.hills.size), Int(kept.tracing.flowers.size)))
}

// ## Random steps, in the album too

pub type Step = wait(u8) | tap(u8, u8) | resize(u8) | reload(u8) | tool(Input)
pub type Steps = List<Step> where it.size <= 24

pub fn Sitting.take_step(edit self, step: Step) {
  match step {
    :wait(seconds) => for _ in 0..seconds % 32 { @frame(1) }
    :tap(x, y) => @send([:press(vec2(F32(x), F32(y)) / 255), :release])
    :resize(width) => @desk.resize((F32(width) + 1) / 64)
    :reload(seed) => @reload(seed)

    // The taps stand for these, whose places are always numbers.
    :tool(:point(_) | :press(_)) => {}
    :tool(input) => @send([input])
  }
}
