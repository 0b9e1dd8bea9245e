// Where the browser keeps the album. Each page is a file of its own, so no tab writes over
// another's, and one that's spoiled harms no other. The viewer's pages are in a folder apart, so
// that making room can't take one, even if another tab has just poured on it.
import browser
import json
import storage
import widgets/toasts
import ./album { Album, AlbumPage }

// A stored text, and its page if it has a sound one.
data Reading { text: Text, page: AlbumPage? }

// Checking a page pours all of its peas, so it's done only once for each key and text.
var readings = Map<Text, Reading>()

var news: Album? = none
var last_stored: AlbumPage? = none

// The latest page, if the browser wouldn't keep it, and the id of the last that the viewer was told
// of.
var refused: AlbumPage? = none
var complained_of: Text? = none

live other_tabs = storage.watch("album/", on.outside_change: refresh())

task read_at_first { refresh() }

fn mine_key(id: Str) -> Text { "album/mine/{id}" }
fn others_key(id: Str) -> Text { "album/others/{id}" }

pub proof fn making_room_spares_the_viewers_pages(dropped: Str, mine: Str) {
  claim others_key(dropped) != mine_key(mine)
}

fn key_of(kept: AlbumPage) -> Text {
  if kept.is_mine() { mine_key(kept.id) } else { others_key(kept.id) }
}

// The album, if it has been read since this was last called.
pub fn take_news() -> Album? { @news.take() }

// ## Reading

action refresh() {
  restart if running

  // If the browser refuses, what was read before still stands.
  files = await Storage.files("album/") else {
    if @readings.is_empty() { @news = Album([]) }
    return
  }

  keys = Set.of(files.map(entry => entry.0))
  @readings.retain((key, _) => keys.has(key))

  var pages = List<AlbumPage>()
  for (key, file) in files {
    text = await Files.read_text(file) else continue
    if @readings.get(key)?.text != text {
      @readings[key] = Reading { text, page: parse(key, text) }
    }

    if @readings.get(key)?.page is some(found) { pages.push(found) }
  }

  surplus = Album(pages).surplus().map(dropped => dropped.id)
  @news = Album(pages.filter(found => not surplus.has(found.id)))
  for id in surplus { _ = await erase_other(id) }
}

fn parse(key: Str, text: Str) -> AlbumPage? {
  found = try json.try_decode<AlbumPage>(text)

  // Only the viewer can leave a page bare.
  if found.tracing.hills.is_empty() and not found.is_mine() { return none }
  if key_of(found) == key and found.tracing.sheet() is not none { found } else { none }
}

// ## Writing

fn store(kept: AlbumPage) -> Bool {
  await Storage.set_file(key_of(kept), File([json.encode(kept)], "page.json"))
}

fn erase_mine(id: Str) -> Bool { await Storage.set_file(mine_key(id), none) }
fn erase_other(id: Str) -> Bool { await Storage.set_file(others_key(id), none) }

pub action keep(kept: AlbumPage) {
  queue if running

  // If another tab has taken this page out, only a new pour of the viewer's brings it back.
  is_touch_up = @last_stored is some(last) and last.id == kept.id and last.pours == kept.pours
  if is_touch_up and await Storage.get_file(key_of(kept)) is :missing { return }

  if await store(kept) {
    (@last_stored, @refused) = (kept, none)
    if kept.is_mine() { _ = await erase_other(kept.id) }
    refresh()
  } else {
    @refused = kept
    if @complained_of != kept.id { complain("This picture couldn't be kept.") }
    @complained_of = kept.id
  }
}

// This may make room for the page of the sheet that's on the easel.
pub action remove(id: Text, easel_id: Text) {
  queue if running

  is_gone = await erase_other(id) and await erase_mine(id)
  if not is_gone { complain("This picture couldn't be removed.") }
  refresh()
  if @refused is some(kept) and kept.id == easel_id { keep(kept) }
}

fn complain(text: Str) { toasts.show(text, kind: :error, duration: 10s) }
