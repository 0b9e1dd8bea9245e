// What the browser stores, with several tabs, a full store and spoiled pages.
import json
import random
import test_tabs { BrowserTab, css, wait }
import time
import ../album { AlbumPage }
import ../shelf { key_of }
import ../tracing { Tracing }
import ../world { World }
import ./tabs { caption, choose, clear_it, open_window, press, reload, remove_open_page }

with test_tabs

const greeting = "Your last picture is in the album."
const complaint = "This picture couldn't be kept."

test "a visit says that the last picture is in the album, once there's one of the viewer's" {
  set_time_limit(12m)
  tab = open_window()
  reload(tab)
  press(tab, ["a", "p"])
  wait(2s)
  expect not tab.is_visible(greeting)
  reload(tab)
  expect tab.is_visible(greeting) and tab.has_text(css(".tally"), "Spring rain")
  expect tab.browser_messages().is_empty()

  wait(15s)
  press(tab, ["p", "p"])
  expect not tab.is_visible(greeting)
}

test "a refusal is told once while it lasts, and anew for the next sheet, and the painting goes on" {
  set_time_limit(12m)
  tab = open_window()
  tab.set_storage_full(true)
  press(tab, ["a"])
  for season in ["Spring rain · 6,000 landed", "Blue and green · 4,000 landed"] {
    press(tab, ["p", "p"])
    expect tab.count(css(".toast"), showing: complaint) == 1
    wait(15s)
    expect tab.has_text(css(".tally"), season) and not tab.is_visible(complaint)
    press(tab, ["p", "n"])
    expect not tab.is_visible(complaint)
    tab.click("Clear it")
    wait(5s)
  }
}

const seed_7 = "Rarest: Stray rattle aster, one in 1,096"
const seed_2 = "Rarest: Preposterous pea plum, one in 329,773"

// Two tabs pour in the same frame, and are closed. Returns a third.
fn after_two_tabs() -> BrowserTab {
  tabs = [open_window(seed: 7), open_window(seed: 2)]
  for key in ["a", "p"] {
    for tab in tabs { tab.press(key) }
  }

  wait(500ms)
  for tab in tabs { tab.close() }
  open_window()
}

// Each page's rarest flower, from the newest.
fn leaf_through(tab: BrowserTab) -> List<Text> {
  press(tab, ["b"])
  var rarest = tab.texts(css(".rarest"))
  while tab.attribute("Older", "aria-disabled") != "true" {
    choose(tab, "Older")
    rarest += tab.texts(css(".rarest"))
  }

  expect rarest.is_empty() or tab.is_visible("{rarest.size} of {rarest.size}")
  press(tab, ["b"])
  rarest
}

test "two tabs each keep their own page, and only Remove it takes one out" {
  set_time_limit(12m)
  tab = after_two_tabs()
  expect leaf_through(tab).sorted() == [seed_2, seed_7]
  press(tab, ["b"])
  for button in ["Older", "Newer"] {
    expect caption(tab)[1].ends_with("Your picture")
    expect caption(tab)[3] == "Spring rain · 4,000 landed, 4 in flower"
    choose(tab, button)
  }

  if not tab.is_visible(seed_2) { choose(tab, "Older") }
  for key in ["enter", "escape"] {
    choose(tab, "Remove")
    expect tab.is_visible("Remove this picture?") and tab.is_focused("Keep it")
    press(tab, [key])
    wait(1s)
    expect tab.count(css("dialog")) == 0 and tab.is_visible(seed_2) and tab.is_focused("Remove")
  }

  remove_open_page(tab)
  expect tab.is_visible("1 of 1") and tab.is_visible(seed_7)
  reload(tab)
  expect leaf_through(tab) == [seed_7]
}

test "a full store harms no old page, and removing one tries the new one again" {
  set_time_limit(12m)
  tab = after_two_tabs()
  tab.set_storage_full(true)
  press(tab, ["a", "p", "p"])
  expect tab.count(css(".toast"), showing: complaint) == 1
  expect leaf_through(tab).sorted() == [seed_2, seed_7]

  tab.set_storage_full(false)
  press(tab, ["b"])
  remove_open_page(tab)
  reload(tab)
  press(tab, ["b"])
  expect tab.is_visible("1 of 2") and tab.has_text(css(".tally"), "6,000 landed")
}

test "a page that another tab removes stays out, until the viewer pours on its sheet again" {
  set_time_limit(12m)
  (painter, looker) = (open_window(), open_window(seed: 2))
  press(looker, ["b"])
  press(painter, ["p"])
  wait(1s)
  expect looker.is_visible("1 of 1") and looker.has_text(css(".tally"), "4,000 landed")
  wait(4s)
  expect looker.has_text(css(".tally"), "6,000 landed")

  remove_open_page(looker)
  wait(15s)
  expect looker.is_visible("The album is empty")
  press(painter, ["p"])
  wait(1s)
  expect looker.is_visible("1 of 1") and looker.has_text(css(".tally"), "10,000 landed")
}

test "taking a hill back shows in another tab's album, but doesn't bring back a removed page" {
  set_time_limit(12m)
  (painter, looker) = (open_window(), open_window(seed: 2))
  press(looker, ["b"])
  press(painter, ["a", "p", "p", "z"])
  wait(1s)
  expect looker.is_visible("1 of 1") and looker.has_text(css(".tally"), "4,000 landed")
  remove_open_page(looker)
  press(painter, ["z"])
  wait(1s)
  expect looker.is_visible("The album is empty")
}

// A page with one hill, from long before any test's visit.
fn old_page(seed: Int, pours: Size) -> AlbumPage {
  AlbumPage {
    id: "old-{seed}",
    first_kept: Moment.checked_from_ms(seed * 1000) else panic("it's a moment"),
    pours,
    is_sealed: true,
    tracing: Tracing(World.opening(seed, 1.6).sheet),
  }
}

fn put_in_store(tab: BrowserTab, kept: AlbumPage) {
  tab.store_file(key_of(kept), json.encode(kept).bytes)
}

test "a page that's spoiled is left out, and harms no other" {
  set_time_limit(12m)
  tab = open_window()
  (sound, newer) = (old_page(2, 1), old_page(7, 1))
  put_in_store(tab, sound)
  text = json.encode(newer)
  put_in_store(tab, newer)
  wait(1s)
  expect leaf_through(tab) == [seed_7, seed_2]

  spoiled: List<List<u8>> = [
    [],
    [0xff, 0xfe],
    text[..text.size / 2].bytes,
    text.replace("spring", "monsoon").bytes,
    text.replace(`"ink":0`, `"ink":5`).bytes,
    text.replace(`"hill":0`, `"hill":1`).bytes,
    text.replace(`"margin":0`, `"margin":1e99`).bytes,
    text.replace("old-7", "old-2").bytes,
  ]

  for bytes in spoiled {
    expect bytes != text.bytes
    tab.store_file(key_of(newer), bytes)
    wait(1s)
    expect leaf_through(tab) == [seed_2]
  }

  reload(tab)
  expect leaf_through(tab) == [seed_2] and tab.stored_file(key_of(newer)) is not none
}

test "a bare page is left out, unless it's the viewer's" {
  set_time_limit(12m)
  tab = open_window()
  for kept in [old_page(2, 0), old_page(7, 1)] {
    bare = Tracing { ..kept.tracing, hills: [], flowers: [] }
    put_in_store(tab, AlbumPage { ..kept, tracing: bare })
  }

  press(tab, ["a", "b"])
  expect tab.is_visible("1 of 1") and tab.has_text(css(".caption"), "Your picture")
}

test "a sealed sheet makes room for itself among twelve others, and the viewer's don't count" {
  set_time_limit(24m)
  tab = open_window()
  (mine, others) =
    ([old_page(1, 1), old_page(2, 1)], List.filled_by(12, at => old_page(at + 12, 0)))
  for kept in mine { put_in_store(tab, kept) }
  for kept in others { put_in_store(tab, kept) }
  press(tab, ["h"])
  expect others.all(kept => tab.stored_file(key_of(kept)) is not none)
  wait(70s)

  bare = others.first_where(kept => kept.rarest() is none) else panic("one has no flower")
  expect others.filter(kept => tab.stored_file(key_of(kept)) is none) == [bare]
  rarest = leaf_through(tab)
  expect rarest.size == 14 and rarest[12] == seed_2
  expect rarest[0] == "Rarest: Wayward zigzag lily, one in 5,555"
}

test "a page with no flower has a caption, whatever its date, and can be removed from a full store" {
  set_time_limit(12m)
  tab = open_window()
  for id, date in ["0001-01-01T00:00:00Z", "9999-12-31T23:59:59Z"] {
    first_kept = time.parse(date) else panic("it's a moment")
    put_in_store(tab, AlbumPage { ..old_page(18, 1), id: "{id}", first_kept })
  }

  press(tab, ["a", "b"])
  tab.set_storage_full(true)
  for (place, date) in [("1 of 2", "Dec 31, 9999"), ("1 of 1", "Jan 1, 1")] {
    expect caption(tab) == [
      place,
      "{date} · Your picture",
      "No pea strayed far enough to flower.",
      "Spring rain · 2,000 landed, 0 in flower",
    ]

    remove_open_page(tab)
  }

  expect tab.is_visible("The album is empty")
}

// ## Refusals and removals

// A second tab, with its painting stopped and its album open.
fn open_looker() -> BrowserTab {
  looker = open_window(seed: 2, width: 640, height: 400)
  press(looker, ["a", "b"])
  looker
}

// The album's newest page, as its place and its tally.
fn newest_page(looker: BrowserTab) -> Text {
  if looker.attribute("Newer", "aria-disabled") != "true" { choose(looker, "Newer") }
  looker.texts(css(".caption h1, .caption .tally")).join(", ")
}

const empty_album = "The album is empty"

test "a removed page comes back only by a later pour, though one of its hills was refused" {
  set_time_limit(12m)
  (painter, looker) = (open_window(), open_looker())
  press(painter, ["a", "p"])
  wait(20s)
  painter.set_storage_full(true)
  press(painter, ["p"])
  wait(30s)
  painter.set_storage_full(false)
  remove_open_page(looker)
  press(painter, ["z"])
  wait(15s)
  expect newest_page(looker) == empty_album

  if each(true, false) {
    clear_it(painter)
    wait(5s)
    expect newest_page(looker) == empty_album
  } else {
    press(painter, ["p"])
    expect newest_page(looker) == "1 of 1, Spring rain · 6,000 landed, 5 in flower"
  }
}

// The album has one old page, and the browser has refused both of the viewer's hills.
fn after_refusals() -> BrowserTab {
  painter = open_window()
  put_in_store(painter, old_page(2, 1))
  painter.set_storage_full(true)
  for keys in [["a", "p"][..], ["p"]] {
    press(painter, keys)
    wait(30s)
  }

  painter
}

test "a refused picture is kept once another tab removes a page, while its own tab is hidden" {
  set_time_limit(12m)
  painter = after_refusals()
  painter.hide()
  looker = open_looker()
  painter.set_storage_full(false)
  remove_open_page(looker)
  wait(1s)
  expect newest_page(looker) == "1 of 1, Spring rain · 6,000 landed, 5 in flower"

  painter.show()
  clear_it(painter)
  wait(5s)
  expect newest_page(looker) == "1 of 1, Spring rain · 6,000 landed, 5 in flower"
}

test "a refused picture is tried again as the mist rises" {
  set_time_limit(12m)
  (painter, looker) = (after_refusals(), open_looker())
  painter.set_storage_full(false)
  clear_it(painter)
  expect newest_page(looker) == "1 of 2, Spring rain · 6,000 landed, 5 in flower"
}

test "a refused picture is kept once another tab stores a page, but not after it has left the easel" {
  set_time_limit(12m)
  (painter, has_left) = (open_window(width: 640, height: 400), each(false, true))
  painter.set_storage_full(true)
  press(painter, ["a", "p"])
  if has_left { clear_it(painter) }
  wait(5s)
  painter.set_storage_full(false)
  put_in_store(painter, bare_page(2))
  wait(1s)
  expect newest_page(open_looker()).starts_with(if has_left { "1 of 1" } else { "1 of 2" })
}

test "a refusal is told again if the picture has been kept since, and not otherwise" {
  set_time_limit(12m)
  tab = open_window()
  put_in_store(tab, old_page(2, 1))
  tab.set_storage_full(true)
  press(tab, ["a", "p"])
  expect tab.is_visible(complaint)
  wait(15s)
  tab.set_storage_full(false)
  press(tab, ["b"])
  remove_open_page(tab)
  press(tab, ["b"])
  expect not tab.is_visible(complaint)

  tab.set_storage_full(true)
  press(tab, ["p"])
  expect tab.is_visible(complaint)
  wait(15s)
  press(tab, ["p", "p", "p"])
  expect not tab.is_visible(complaint)
}

test "a page that's removed in the very frame that it loses a hill stays out" {
  set_time_limit(12m)
  (painter, looker) = (open_window(width: 640, height: 400), open_looker())
  press(painter, ["a"])
  for _ in 0..3 {
    press(painter, ["p"])
    wait(500ms)
    choose(looker, "Remove")
    looker.click("Remove it")
    painter.press("z")
    wait(1s)
    expect newest_page(looker) == empty_album
  }
}

test "neither a seal nor a second try brings back the removed page of a refused picture" {
  set_time_limit(12m)
  painter = open_window(width: 640, height: 400)
  put_in_store(painter, AlbumPage { ..bare_page(2), is_sealed: false })
  press(painter, ["b"])
  choose(painter, "Paint on")
  press(painter, ["p"])
  painter.set_storage_full(true)
  press(painter, ["p"])
  looker = open_looker()
  painter.set_storage_full(false)
  expect newest_page(looker).starts_with("1 of 2, Spring rain · 2,000 landed")
  remove_open_page(looker)
  expect not painter.has_text(css(".hint"), "Your picture stays")
  wait(20s)
  expect painter.has_text(css(".hint"), "Your picture stays")
  expect newest_page(looker).starts_with("1 of 1, Spring rain · 0 landed")
}

type Act = pour | take_back | let_it_paint | remove_its_page | remove_another_page

// What the rules say of one sheet, by its numbers of hills. `on_page` is none while it has no page,
// and `is_wanted` says whether the viewer has poured since they last removed it.
type Account {
  hills: Int = 0,
  own_hills: Int = 0,
  on_page: Int? = none,
  old_pages: List<AlbumPage>,
  is_wanted: Bool = false,
  is_store_full: Bool = false,
  is_refused: Bool = false,
  is_notice_due: Bool = false,
}

// The sheet is kept to a few hills, since each takes the tests' GPU a while.
fn Account.can(self, act: Act) -> Bool {
  match act {
    :pour => @own_hills < 2
    :take_back => @own_hills > 0
    :let_it_paint => @hills - @own_hills < 2 and @own_hills > 0
    :remove_its_page => @on_page is not none
    :remove_another_page => not @old_pages.is_empty()
  }
}

fn Account.try_to_keep(edit self) {
  if not @is_wanted { return }
  @is_notice_due = @is_store_full and not @is_refused
  @is_refused = @is_store_full
  if not @is_store_full { @on_page = @hills }
}

// Does it in the browser, and notes what should come of it.
fn Account.act(edit self, act: Act, painter: BrowserTab, looker: BrowserTab) {
  match act {
    :pour => {
      painter.press("p")
      (@hills, @own_hills, @is_wanted) = (@hills + 1, @own_hills + 1, true)
      @try_to_keep()
    }
    :take_back => {
      painter.press("z")
      (@hills, @own_hills) = (@hills - 1, @own_hills - 1)
      @try_to_keep()
    }
    :let_it_paint => {
      // It's ready for another hill by then.
      wait(13s)
      press(painter, ["a"])
      painter.press("a")
      @hills += 1
      @try_to_keep()
    }
    :remove_its_page => {
      remove_open_page(looker)
      (@on_page, @is_wanted) = (none, false)
    }
    :remove_another_page => if @old_pages.pop() is some(kept) {
      looker.store_file(key_of(kept), none)
      if @is_refused { @try_to_keep() }
    }
  }

  wait(1s)
}

// The old pages are bare.
fn Account.expect_in_album(self, looker: BrowserTab) {
  count = @old_pages.size + (if @on_page is none { 0 } else { 1 })
  season = if @on_page is none { "Spring rain" } else { "Blue and green" }
  landed = ((@on_page else 0) * 2000).with_commas()
  wanted = if count == 0 { empty_album } else { "1 of {count}, {season} · {landed} landed" }
  expect newest_page(looker).starts_with(wanted)
}

fn bare_page(seed: Int) -> AlbumPage {
  kept = old_page(seed, 1)
  AlbumPage { ..kept, tracing: Tracing { ..kept.tracing, hills: [], flowers: [] } }
}

test "whatever two tabs do as the store fills and empties, the album has what the rules say" {
  set_time_limit(24m)
  var rng = random.new(each(0..3)), account = Account { old_pages: List.filled_by(10, bare_page) }
  painter = open_window(width: 640, height: 400)
  for kept in account.old_pages { put_in_store(painter, kept) }
  looker = open_looker()
  press(painter, ["a", "n"])
  wait(5s)
  for _ in 0..50 {
    account.is_store_full = rng.below(2) == 0
    painter.set_storage_full(account.is_store_full)
    acts = Act.all.filter(act => account.can(act))
    account.act(acts[rng.below(acts.size)], painter, looker)
    account.expect_in_album(looker)
    expect painter.is_visible(complaint) == account.is_notice_due
    if replace(edit account.is_notice_due, false) { painter.click("Dismiss") }
  }
}

type Leaving = cleared_and_hidden | cleared_before_there_is_room | painted_over

test "however a refused picture leaves the easel, it's kept if there's room, unless it was removed" {
  set_time_limit(24m)
  (leaving, is_removed) = (Leaving.all[each(0..3)], each(false, true))
  painter = open_window(width: 640, height: 400)
  put_in_store(painter, bare_page(2))
  press(painter, ["a", "p"])
  painter.set_storage_full(true)
  press(painter, ["p"])
  looker = open_looker()
  if is_removed { remove_open_page(looker) }

  painter.set_storage_full(leaving == :cleared_before_there_is_room)
  if leaving == :painted_over {
    press(painter, ["b"])
    choose(painter, "Paint on")
    choose(painter, "Clear it")
  } else {
    clear_it(painter)
  }

  if leaving == :cleared_and_hidden { painter.hide() }
  painter.set_storage_full(false)
  wait(5s)
  wanted = if is_removed { "1 of 1, Spring rain · 0" } else { "1 of 2, Spring rain · 6,000" }
  expect newest_page(looker).starts_with("{wanted} landed")
}
