// When a picture is stored, and when a page is erased. shelf.stet says how.
//
// The easel's picture is stored as it earns a page, and at each change until the mist rises. If the
// browser refuses, it's also tried again as the mist rises, as the sheet leaves the easel, and when
// any tab adds a page or removes one.
import storage
import widgets/toasts
import ./album { Album, AlbumPage }
import ./desk { Desk }
import ./shelf
import ./tracing { Tracing }
import ./world { World }

// ## Watching the easel

// `try_again` stores the page only if it was refused. So does `let_go`, for the last time.
pub type Errand = keep(AlbumPage) | try_again(AlbumPage) | let_go(AlbumPage)

// The easel as it was at the last frame, and its sheet's page, if that has earned one.
pub type Keeper {
  serial: Int = 0,
  changes: Int = 0,
  is_clearing: Bool = false,
  page: AlbumPage? = none,
}

pub fn Keeper.new() -> Keeper { Keeper {} }

// What's to be done about all that has happened on the easel since the last frame.
pub fn Keeper.errands(edit self, desk: Desk, now: Moment) -> List<Errand> {
  claim every errand in result {
    if errand is :keep(kept) {
      kept.tracing.is_of(desk.easel.sheet)
        and kept.id == desk.easel_id()
        and kept.pours == desk.easel.authorship.pours
    }
  }

  easel = desk.easel
  var errands = List<Errand>()
  if easel.serial != @serial and @page.take() is some(left) { errands.push(:let_go(left)) }

  if @is_behind(easel) {
    kept = page_of(desk, first_kept: @page?.first_kept else now)
    @page = kept
    errands.push(:keep(kept))
  }

  // The viewer may leave the tab before the mist has covered the sheet.
  is_clearing = easel.clearing is not none
  if is_clearing and not @is_clearing and @page is some(kept) { errands.push(:try_again(kept)) }

  @serial = easel.serial
  @changes = easel.authorship.changes()
  @is_clearing = is_clearing
  errands
}

// The composer may begin a hill under the rising mist, but that was never part of the picture.
fn Keeper.is_behind(self, easel: World) -> Bool {
  kept = @page else return easel.has_earned_page()
  if easel.authorship.changes() != @changes { return true }
  easel.clearing is none
    and (kept.is_sealed != (easel.seal > 0) or not kept.tracing.has_kept_up(easel.sheet))
}

fn page_of(desk: Desk, first_kept: Moment) -> AlbumPage {
  AlbumPage {
    id: desk.easel_id(),
    first_kept,
    pours: desk.easel.authorship.pours,
    is_sealed: desk.easel.seal > 0,
    tracing: Tracing(desk.easel.sheet),
  }
}

var keeper = Keeper()

// This is called once in each frame, when the desk has moved on.
pub fn keep_up(desk: Desk) {
  for errand in @keeper.errands(desk, Clock.now()) { run(errand) }
}

// ## Storing its page

// If nothing is at the key that a page was `stored_at`, the viewer has removed it. It's
// `wanted_back` once they've poured on its sheet since.
type Standing = never_stored | stored_at(Text) | wanted_back

// What has come of the tries so far. `pours` is what the page had at the last of them.
data Tries { standing: Standing = :never_stored, pours: Size = 0, is_refused: Bool = false }

var tries = Tries {}

// The errands share one queue, so that a second try never stores an old picture over a newer one.
action run(errand: Errand) {
  queue if running

  match errand {
    :keep(kept) => await try_once(kept)
    :try_again(kept) => if @tries.is_refused { await try_once(kept) }
    :let_go(kept) => {
      if @tries.is_refused { await try_once(kept) }
      @tries = Tries {}
    }
  }
}

fn try_once(kept: AlbumPage) {
  var so_far = @tries
  await try_to_store(edit so_far, kept)
  @tries = so_far
  if not so_far.is_refused { hear_of_change() }
}

fn try_to_store(edit so_far: Tries, kept: AlbumPage) {
  // A page that has been in the album is stored only if it's still there, or for a new pour.
  claim before shelf.store(_) {
    if old so_far.standing is :stored_at(key) {
      kept.pours > old so_far.pours or Storage.get_file(key) returned :found(_)
    }
  }

  // It notes where the page went, and forgets that only for a pour that finds the page gone. A pour
  // is new just once, whether or not the browser takes it.
  claim so_far.pours == kept.pours
  claim if shelf.store(kept) returned true {
    so_far.standing == :stored_at(shelf.key_of(kept))
  } else {
    so_far.standing == old so_far.standing
      or (so_far.standing == :wanted_back
        and kept.pours > old so_far.pours
        and Storage.get_file returned :missing)
  }

  // The picture is stored, or stays removed, or else is marked as refused until it's stored.
  claim (Storage.get_file returned :missing and kept.pours <= old so_far.pours)
    or so_far.is_refused == not shelf.store(kept) returned true

  // The viewer is told just when that mark is made.
  claim complain.calls.size == if so_far.is_refused and not old so_far.is_refused { 1 } else { 0 }

  is_new_pour = kept.pours > so_far.pours
  so_far.pours = kept.pours
  if copy so_far.standing is :stored_at(key) {
    match await Storage.get_file(key) {
      :found(_) => {}
      :missing => if is_new_pour { so_far.standing = :wanted_back } else { return }
      :failed(_) => if not is_new_pour { return refuse(edit so_far) }
    }
  }

  if not await shelf.store(kept) { return refuse(edit so_far) }
  (so_far.standing, so_far.is_refused) = (:stored_at(shelf.key_of(kept)), false)
  if kept.is_mine() { _ = await shelf.erase_other(kept.id) }
}

fn refuse(edit so_far: Tries) {
  if not so_far.is_refused { complain("This picture couldn't be kept.") }
  so_far.is_refused = true
}

fn complain(text: Str) { toasts.show(text, kind: :error, duration: 10s) }

// ## When the album changes

// The album's keys, as they were last listed.
var keys = Set<Text>()

var news: Album? = none

// The album, if it has been read since this was last called.
pub fn take_news() -> Album? { @news.take() }

live other_tabs = storage.watch(shelf.folder, on.outside_change: hear_of_change())

task read_at_first { hear_of_change() }

action hear_of_change() {
  restart if running

  // If the browser refuses, what was read before still stands.
  files = await Storage.files(shelf.folder) else {
    if shelf.has_read_nothing() { @news = Album([]) }
    return
  }

  try_again_if_room(Set.of(files.map(entry => entry.0)))
  await make_room(await shelf.read_pages(files))
}

// If any tab has taken a page out, or has managed to put one in, there may be room now. This goes
// by the keys, since a removal is also heard of before its page has gone.
fn try_again_if_room(take listed: Set<Text>) {
  if listed != @keys and @keeper.page is some(kept) { run(:try_again(kept)) }
  @keys = listed
}

// The desk hears of the pages that stay, and the rest are erased.
fn make_room(pages: [AlbumPage]) {
  surplus = Album(pages).surplus().map(dropped => dropped.id)
  @news = Album(pages.filter(found => not surplus.has(found.id)))
  for id in surplus { _ = await shelf.erase_other(id) }
}

pub action remove(id: Text) {
  queue if running

  is_gone = await shelf.erase_other(id) and await shelf.erase_mine(id)
  if not is_gone { complain("This picture couldn't be removed.") }
  hear_of_change()
}
