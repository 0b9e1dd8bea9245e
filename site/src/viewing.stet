// The album as it's being looked through.
import ./album { AlbumPage }
import ./rules/route { Route }
import ./world { World }

// What a page's caption says, beside its season and its tally. `place` counts from 1.
pub data Label { place: Int, count: Int, first_kept: Moment, is_mine: Bool, rarest: Route? }

// `world` shows the page at `place`, if there are any. Each one that's made gets the next serial,
// so that it isn't painted with what the GPU kept for the last.
pub type Viewing {
  pages: List<AlbumPage> = [],
  place: Size = 0,
  pub world: World? = none,
  worlds_made: Int = 0,
}

pub fn Viewing.new() -> Viewing { Viewing {} }

pub fn Viewing.current(self) -> read AlbumPage? { @pages.get(@place) }

pub fn Viewing.close(edit self) { (@pages, @place, @world) = ([], 0, none) }

// The pages may change while they're looked at. It stays on its own, unless that one has gone.
// Returns whether it's now on another.
pub fn Viewing.show(edit self, take pages: List<AlbumPage>, easel: World) -> Bool {
  before = copy @current()
  @place = pages.find_where(kept => kept.id == before?.id) else min(@place, max(pages.size - 1, 0))
  @pages = pages
  if @current() != before { @make_world(easel) }
  @current()?.id != before?.id
}

// Goes so many pages toward the oldest. Returns false, and stays, if that's past an end.
pub fn Viewing.turn(edit self, step: Int, easel: World) -> Bool {
  place = @place + step
  if not (0 <= place < @pages.size) { return false }
  @place = place
  @make_world(easel)
  true
}

fn Viewing.make_world(edit self, easel: World) {
  @worlds_made += 1
  @world = @current().map(kept => easel.for_page(kept, @worlds_made))
}

pub fn Viewing.label(self) -> Label? {
  kept = try @current()
  Label {
    place: @place + 1,
    count: @pages.size,
    first_kept: kept.first_kept,
    is_mine: kept.is_mine(),
    rarest: kept.rarest(),
  }
}
