import shading { vec2 }
import ./album { Album }

// A desk, and the pages that a browser would be storing for it.
type Sitting { desk: Desk, stored: Map<Text, AlbumPage> = Map(), now: Moment }

fn Sitting.new(seed: Int = 7, aspect: F32 = 1.6) -> Sitting {
  now = Moment.checked_from_ms(0) else panic("it's a moment")
  Sitting { desk: Desk(World.opening(seed, aspect), "first"), now }
}

fn Sitting.album(self) -> Album { Album(@stored.values()) }

fn Sitting.frame(edit self, seconds: F32 = 0.25) {
  @desk.advance(seconds)
  @now += 250ms
  if @desk.keep_up(@now) is some(kept) {
    @stored[kept.id] = kept
    for dropped in @album().surplus() { _ = @stored.swap_remove(dropped.id) }
  }
}

fn Sitting.run_for(edit self, seconds: Int) {
  for _ in 0..seconds * 4 { @frame() }
}

fn Sitting.send(edit self, inputs: [Input]) {
  for input in inputs { @desk.apply(input) }
  @frame()
}

// The hills and the flowers on each page, from the newest.
fn Sitting.tallies(self) -> List<(Int, Int)> {
  @album().pages.map(kept => (Int(kept.tracing.hills.size), Int(kept.tracing.flowers.size)))
}

test "a sheet gets a page as it's sealed, and none if it's cleared before" {
  var sitting = Sitting()
  while sitting.desk.easel.seal == 0 {
    expect sitting.stored.size == 0
    sitting.frame()
  }

  sealed = sitting.album().pages[0]
  expect sitting.tallies() == [(11, 20)] and sealed.is_sealed and not sealed.is_mine()

  sitting.run_for(40)
  sitting.send([:clear])
  sitting.run_for(10)
  expect sitting.desk.easel.sheet_number == 2 and sitting.album().pages == [sealed]
}

test "a pour makes a sealed sheet's page the viewer's, and it keeps its date" {
  var sitting = Sitting()
  sitting.run_for(150)
  sealed = sitting.album().pages[0]
  sitting.send([:pour_somewhere])
  expect sitting.tallies() == [(12, 24)] and sitting.album().pages[0].is_mine()
  expect sitting.album().pages[0].first_kept == sealed.first_kept
}

test "a page keeps up with the composer's hills and its seal" {
  var sitting = Sitting()
  sitting.send([:pour_somewhere])
  expect sitting.tallies() == [(2, 4)] and not sitting.album().pages[0].is_sealed
  sitting.run_for(150)
  expect sitting.tallies() == [(12, 24)] and sitting.album().pages[0].is_sealed
}

test "a page has the viewer's last pour, but no hill that the composer began under the mist" {
  var sitting = Sitting()
  sitting.send([:pour_somewhere])
  sitting.run_for(3)
  sitting.send([:clear, :pour_somewhere, :give_up_picture])
  sitting.run_for(2)
  expect sitting.desk.easel.sheet.hills.size == 4
  sitting.run_for(5)
  expect sitting.tallies() == [(3, 5)]
}

test "after seventeen sheets, the album has the six newest and the six luckiest" {
  set_time_limit(2m)
  var sitting = Sitting()
  while sitting.desk.easel.sheet_number < 17 { sitting.frame(1) }
  pages = sitting.album().pages
  expect pages.map(kept => kept.id)
    == [17, 16, 15, 14, 13, 12, 11, 10, 7, 6, 5, 3].map(sheet => "first-{sheet - 1}")
  expect sitting.tallies().map(tally => tally.1) == [11, 17, 30, 18, 19, 15, 14, 17, 23, 22, 19, 29]
  expect pages[8].tracing.season == :summer and pages[8].rarest()?.slot() == 27
}
