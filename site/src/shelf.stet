// Where the browser keeps the album. Each page is a file of its own, so no tab writes over
// another's, and one that's spoiled harms no other. The viewer's pages are in a folder apart, so
// that making room can't take one, even if another tab has just poured on it.
import browser
import json
import storage
import widgets/toasts
import ./album { Album, AlbumPage }

// A stored text, and its page if it has a sound one.
data Reading { text: Text, page: AlbumPage? }

// Checking a page pours all of its peas, so it's done only once for each key and text.
var readings = Map<Text, Reading>()

// The album's keys, as they were last listed.
var keys = Set<Text>()

var news: Album? = none

// A sheet's page, and what has come of storing it. `key` is where it was last stored, so if nothing
// is there, the viewer has removed it. It's none again once they've poured since.
data Keeping { latest: AlbumPage, key: Text? = none, is_refused: Bool = false }

var on_easel: Keeping? = none

live other_tabs = storage.watch("album/", on.outside_change: refresh())

task read_at_first { refresh() }

fn mine_key(id: Str) -> Text { "album/mine/{id}" }
fn others_key(id: Str) -> Text { "album/others/{id}" }

pub proof fn making_room_spares_the_viewers_pages(dropped: Str, mine: Str) {
  claim others_key(dropped) != mine_key(mine)
}

fn key_of(kept: AlbumPage) -> Text {
  if kept.is_mine() { mine_key(kept.id) } else { others_key(kept.id) }
}

// The album, if it has been read since this was last called.
pub fn take_news() -> Album? { @news.take() }

// ## Reading

action refresh() {
  restart if running

  // If the browser refuses, what was read before still stands.
  files = await Storage.files("album/") else {
    if @readings.is_empty() { @news = Album([]) }
    return
  }

  // If any tab has taken a page out, or has managed to put one in, there may be room now. This goes
  // by the keys, since a removal is also heard of before its page has gone.
  listed = Set.of(files.map(entry => entry.0))
  if listed != @keys { tend(:try_again) }
  @readings.retain((key, _) => listed.has(key))
  @keys = listed

  var pages = List<AlbumPage>()
  for (key, file) in files {
    text = await Files.read_text(file) else continue
    if @readings.get(key)?.text != text {
      @readings[key] = Reading { text, page: parse(key, text) }
    }

    if @readings.get(key)?.page is some(found) { pages.push(found) }
  }

  surplus = Album(pages).surplus().map(dropped => dropped.id)
  @news = Album(pages.filter(found => not surplus.has(found.id)))
  for id in surplus { _ = await erase_other(id) }
}

fn parse(key: Str, text: Str) -> AlbumPage? {
  found = try json.try_decode<AlbumPage>(text)

  // Only the viewer can leave a page bare.
  if found.tracing.hills.is_empty() and not found.is_mine() { return none }
  if key_of(found) == key and found.tracing.sheet() is not none { found } else { none }
}

// ## Writing

fn store(kept: AlbumPage) -> Bool {
  await Storage.set_file(key_of(kept), File([json.encode(kept)], "page.json"))
}

fn erase_mine(id: Str) -> Bool { await Storage.set_file(mine_key(id), none) }
fn erase_other(id: Str) -> Bool { await Storage.set_file(others_key(id), none) }

// What's to be done about the easel's page. `let_go` is for a sheet that has left the easel.
pub type Errand = keep(AlbumPage) | try_again | let_go

// The errands share one queue, so that a second try never stores an old picture over a newer one.
pub action tend(errand: Errand) {
  queue if running

  if page_due(errand) is some(kept) {
    var keeping = @on_easel else Keeping { latest: kept }
    await try_to_store(edit keeping, kept)
    @on_easel = keeping
    if not keeping.is_refused { refresh() }
  }

  if errand is :let_go { @on_easel = none }
}

fn page_due(errand: Errand) -> AlbumPage? {
  if errand is :keep(kept) { return kept }
  if @on_easel?.is_refused == true { @on_easel?.latest } else { none }
}

fn try_to_store(edit keeping: Keeping, kept: AlbumPage) {
  // A page that has been in the album is stored only if it's still there, or for a new pour.
  claim before store(_) {
    if old keeping.key is some(key) {
      kept.pours > old keeping.latest.pours or Storage.get_file(key) returned :found(_)
    }
  }

  // It notes where the page went, and forgets that only for a pour that finds the page gone. A pour
  // is new just once, whether or not the browser takes it.
  claim keeping.latest.pours == kept.pours
  claim if store(kept) returned true {
    keeping.key == key_of(kept)
  } else {
    keeping.key == old keeping.key
      or (keeping.key is none
        and kept.pours > old keeping.latest.pours
        and Storage.get_file returned :missing)
  }

  // The picture is stored, or stays removed, or else is marked as refused until it's stored.
  claim (Storage.get_file returned :missing and kept.pours <= old keeping.latest.pours)
    or keeping.is_refused == not store(kept) returned true

  // The viewer is told just when that mark is made.
  claim complain.calls.size == if keeping.is_refused and not old keeping.is_refused { 1 } else { 0 }

  is_new_pour = kept.pours > keeping.latest.pours
  keeping.latest = kept
  if copy keeping.key is some(key) {
    match await Storage.get_file(key) {
      :found(_) => {}
      :missing => if is_new_pour { keeping.key = none } else { return }
      :failed(_) => if not is_new_pour { return refuse(edit keeping) }
    }
  }

  if not await store(kept) { return refuse(edit keeping) }
  (keeping.key, keeping.is_refused) = (key_of(kept), false)
  if kept.is_mine() { _ = await erase_other(kept.id) }
}

fn refuse(edit keeping: Keeping) {
  if not keeping.is_refused { complain("This picture couldn't be kept.") }
  keeping.is_refused = true
}

pub action remove(id: Text) {
  queue if running

  is_gone = await erase_other(id) and await erase_mine(id)
  if not is_gone { complain("This picture couldn't be removed.") }
  refresh()
}

fn complain(text: Str) { toasts.show(text, kind: :error, duration: 10s) }
