// The album as it's being looked through.
import ./album { AlbumPage }
import ./rules/route { Route }
import ./world { World }

// What a page's caption says, beside its season and its tally. `place` counts from 1.
pub data Label { place: Int, count: Int, first_kept: Moment, is_mine: Bool, rarest: Route? }

pub type Question = clear_easel | remove_page

// `world` shows the page at `place`, if there are any. Each one that's made gets the next serial,
// so that it isn't painted with what the GPU kept for the last.
pub type Viewing {
  pages: List<AlbumPage> = [],
  place: Size = 0,
  pub world: World? = none,
  worlds_made: Int = 0,
  // A question is about the page that's in view, and closes if another takes its place.
  pub readonly question: Question? = none,
}

pub fn Viewing.new() -> Viewing { Viewing {} }

pub fn Viewing.current(self) -> read AlbumPage? { @pages.get(@place) }

pub fn Viewing.close(edit self) { (@pages, @place, @world, @question) = ([], 0, none, none) }

// The pages may change while they're looked at. It stays on its own, unless that one has gone.
pub fn Viewing.show(edit self, take pages: List<AlbumPage>, easel: World) {
  before = copy @current()
  @place = pages.find_where(kept => kept.id == before?.id) else min(@place, max(pages.size - 1, 0))
  @pages = pages
  if @current()?.id != before?.id { @question = none }
  if @current() != before { @make_world(easel) }
}

// Goes so many pages toward the oldest, unless that's past an end.
pub fn Viewing.turn(edit self, step: Int, easel: World) {
  place = @place + step
  if not (0 <= place < @pages.size) { return }
  (@place, @question) = (place, none)
  @make_world(easel)
}

fn Viewing.make_world(edit self, easel: World) {
  @worlds_made += 1
  @world = @current().map(kept => easel.for_page(kept, @worlds_made))
}

// Asking calls off a press that's under way.
pub fn Viewing.ask(edit self, question: Question) {
  if edit @world is some(world) {
    world.withdraw()
    @question = question
  }
}

pub fn Viewing.close_question(edit self) { @question = none }

pub fn Viewing.label(self) -> Label? {
  kept = try @current()
  Label {
    place: @place + 1,
    count: @pages.size,
    first_kept: kept.first_kept,
    is_mine: kept.is_mine(),
    rarest: kept.rarest(),
  }
}
