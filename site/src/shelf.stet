// How the browser holds the album. keeping.stet says when a page is stored or erased.
//
// Each page is a file of its own, so no tab writes over another's, and one that's spoiled harms no
// other. The viewer's pages are in a folder apart, so that making room can't take one, even if
// another tab has just poured on it.
import browser
import json
import ./album { AlbumPage }

pub const folder = "album/"

fn mine_key(id: Str) -> Text { "album/mine/{id}" }
fn others_key(id: Str) -> Text { "album/others/{id}" }

pub proof fn making_room_spares_the_viewers_pages(dropped: Str, mine: Str) {
  claim others_key(dropped) != mine_key(mine)
}

pub fn key_of(kept: AlbumPage) -> Text {
  if kept.is_mine() { mine_key(kept.id) } else { others_key(kept.id) }
}

// ## Reading

// A stored text, and its page if it has a sound one.
data Reading { text: Text, page: AlbumPage? }

// Checking a page pours all of its peas, so it's done only once for each key and text.
var readings = Map<Text, Reading>()

pub fn has_read_nothing() -> Bool { @readings.is_empty() }

// The sound pages among the folder's files.
pub fn read_pages(files: [(Text, File)]) -> List<AlbumPage> {
  listed = Set.of(files.map(entry => entry.0))
  @readings.retain((key, _) => listed.has(key))

  var pages = List<AlbumPage>()
  for (key, file) in files {
    text = await Files.read_text(file) else continue
    if @readings.get(key)?.text != text {
      @readings[key] = Reading { text, page: parse(key, text) }
    }

    if @readings.get(key)?.page is some(found) { pages.push(found) }
  }

  pages
}

fn parse(key: Str, text: Str) -> AlbumPage? {
  found = try json.try_decode<AlbumPage>(text)

  // Only the viewer can leave a page bare.
  if found.tracing.hills.is_empty() and not found.is_mine() { return none }
  if key_of(found) == key and found.tracing.sheet() is not none { found } else { none }
}

// ## Writing

// Each of these returns false if the browser refuses.
pub fn store(kept: AlbumPage) -> Bool {
  await Storage.set_file(key_of(kept), File([json.encode(kept)], "page.json"))
}

pub fn erase_mine(id: Str) -> Bool { await Storage.set_file(mine_key(id), none) }
pub fn erase_other(id: Str) -> Bool { await Storage.set_file(others_key(id), none) }
