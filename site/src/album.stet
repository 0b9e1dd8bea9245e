// The album's pages, their order, and which of them it lets go. keeping.stet acts on that.
import json { Json }
import ./rules/route { Route }
import ./sheet { Sheet }
import ./tracing { Tracing }

// These count only the pages that the viewer hasn't poured on.
const most_others = 12
const spared_others = 6

// `pours` is how many hills the viewer poured on its sheet, with any that they took back.
pub data AlbumPage { id: Text, first_kept: Moment, pours: Size, is_sealed: Bool, tracing: Tracing }

pub AlbumPage is Json { is_saved = true }

pub fn AlbumPage.is_mine(self) -> Bool { @pours > 0 }

pub fn AlbumPage.sheet(self) -> Sheet {
  @tracing.sheet() else panic("the shelf leaves out a page that breaks a sheet's rules")
}

// The route of its rarest flower. Of equals, that's the first to sprout.
pub fn AlbumPage.rarest(self) -> Route? {
  @tracing.flowers.min_by(flower => -flower.route.stray())?.route
}

// No flower at all is commoner than any.
fn AlbumPage.rarity(self) -> Int { @rarest()?.stray() else -1 }

// The newest page is first.
pub type Album { pub readonly pages: List<AlbumPage> }

// As a sealed sheet becomes the viewer's, its page is stored twice for a moment. Theirs counts.
pub fn Album.new(stored: [AlbumPage]) -> Album {
  claim result.pages.count(page => page.is_mine()) == stored.count(page => page.is_mine())
  claim every later in 1..result.pages.size {
    result.pages[later - 1].first_kept.ms() >= result.pages[later].first_kept.ms()
  }

  mine = Set.of(stored.filter(page => page.is_mine()).map(page => page.id))
  pages = stored.filter(page => page.is_mine() or not mine.has(page.id))
  Album { pages: pages.sorted_by(page => (-page.first_kept.ms(), page.id[..])) }
}

// The pages that it has no room for. There may be several, if tabs have kept theirs at once.
pub fn Album.surplus(self) -> List<AlbumPage> {
  claim result.all(page => page.pours == 0)
  claim result.size == max(@pages.count(page => page.pours == 0) - 12, 0)

  var others = @pages.filter(page => not page.is_mine()), dropped = List<AlbumPage>()
  while others.size > most_others { dropped.push(others.remove(next_to_drop(others))) }
  dropped
}

fn next_to_drop(others: [AlbumPage]) -> Size {
  proved require others.size > 12

  // It spares the six newest. All the rest are rarer than its choice, or as rare and newer.
  claim 6 <= result < others.size
  claim every place in 6..others.size {
    others[place].rarity() > others[result].rarity()
      or (others[place].rarity() == others[result].rarity() and place <= result)
  }

  var commonest: Size = spared_others
  for place in spared_others..others.size {
    if others[place].rarity() <= others[commonest].rarity() { commonest = place }
  }

  commonest
}
