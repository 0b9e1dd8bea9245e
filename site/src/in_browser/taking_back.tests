// Taking back a hill.
import shading { vec2 }
import test_tabs { BrowserTab, css, wait }
import ../paint/model { Model }
import ../paint/pegs { below_corner }
import ../paint/seal
import ../tracing { is_finish_of }
import ./tabs { caption, choose, is_on, open_window, press, reload, tally }
import ./twin { Visit, finished_visit, places_around, places_on }

with test_tabs

const button = "Take back a hill"

// The painting by itself is stopped at once, and so many hills are poured and left to flower.
fn after_pouring(count: Int) -> BrowserTab {
  tab = open_window()
  press(tab, ["a"])
  expect tab.is_disabled(button)
  for _ in 0..count { tab.press("p") }
  wait(30s)
  tab
}

// Reloads, and expects the album to have one page, which is the viewer's.
fn only_page_tally(tab: BrowserTab) -> Text {
  reload(tab)
  press(tab, ["b"])
  expect caption(tab)[0] == "1 of 1" and caption(tab)[1].ends_with("Your picture")
  tally(tab)
}

test "Z takes back the viewer's hills from the latest, and the sheet is still theirs" {
  set_time_limit(12m)
  tab = after_pouring(2)
  expect tally(tab) == "Spring rain · 6,000 landed, 5 in flower"
  press(tab, ["z"])
  expect tally(tab) == "Spring rain · 4,000 landed, 4 in flower"
  for _ in 0..2 {
    press(tab, ["z"])
    expect tally(tab) == "Spring rain · 2,000 landed, 2 in flower" and tab.is_disabled(button)
  }

  press(tab, ["n"])
  expect tab.is_visible("Clear your picture?")
}

test "taking back ends a replay, and its flower can't be replayed again" {
  set_time_limit(12m)
  tab = after_pouring(3)
  expect tally(tab) == "Spring rain · 8,000 landed, 9 in flower"
  press(tab, ["r"])
  wait(2s)
  expect tab.is_visible("Wayward zigzag lily")
  press(tab, ["z"])
  expect tab.count(css(".story")) == 0 and tally(tab) == "Spring rain · 6,000 landed, 5 in flower"
  press(tab, ["r"])
  expect tab.texts(css(".story h2"))[0].starts_with("Stray")
}

test "on a phone, a touch on the button makes room on a full sheet" {
  set_time_limit(24m)
  tab = after_pouring(23)
  expect tally(tab) == "Spring rain · 48,000 landed, 43 in flower"
  expect tab.has_text(css(".hint"), "full") and tab.is_disabled("Pour a hill")
  tab.resize(390, 800)
  boxes = tab.bounding_boxes(css(".tray button"))
  expect boxes.size == 14
  for box in boxes {
    expect box.x >= 0.0 and box.x + box.width <= 390.0 and box.y + box.height <= 800.0
  }

  tab.tap(button)
  wait(500ms)
  expect tally(tab) == "Spring rain · 46,000 landed, 42 in flower"
  expect tab.is_enabled("Pour a hill") and not tab.has_text(css(".hint"), "full")
}

test "a full sheet that loses a hill as it pours is finished, and the room is the viewer's" {
  set_time_limit(24m)
  tab = open_window(width: 640, height: 400)
  for _ in 0..23 { tab.press("p") }
  wait(2s)
  press(tab, ["z"])
  wait(60s)
  expect tally(tab) == "Spring rain · 46,000 landed, 42 in flower"
  expect tab.texts(css(".hint")) == ["Your picture stays until you take a fresh sheet."]

  press(tab, ["z"])
  wait(20s)
  expect tally(tab) == "Spring rain · 44,000 landed, 41 in flower"
  expect is_on(tab, "Paint by itself")
}

test "nothing is taken back in the album, or of what a copy came with" {
  set_time_limit(24m)
  tab = after_pouring(1)
  reload(tab)
  press(tab, ["b", "z"])
  expect tally(tab) == "Spring rain · 4,000 landed, 4 in flower" and not tab.is_visible(button)
  choose(tab, "Paint on")
  expect tab.is_disabled(button)
  press(tab, ["p", "p"])
  wait(30s)
  press(tab, ["z"])
  expect tally(tab) == "Spring rain · 6,000 landed, 5 in flower"

  press(tab, ["b"])
  expect tally(tab) == "Spring rain · 4,000 landed, 4 in flower"
  choose(tab, "Remove")
  tab.click("Remove it")
  wait(500ms)
  expect only_page_tally(tab) == "Spring rain · 6,000 landed, 5 in flower"
}

test "a page is kept even if only bare paper is left" {
  set_time_limit(12m)
  tab = open_window()
  press(tab, ["a", "n"])
  wait(10s)
  press(tab, ["p"])
  wait(30s)
  press(tab, ["z"])
  expect tally(tab) == "Blue and green · 0 landed, 0 in flower"
  expect only_page_tally(tab) == "Blue and green · 0 landed, 0 in flower"
}

test "the keys work once the button has disabled itself, and Z does nothing under the mist" {
  set_time_limit(12m)
  tab = after_pouring(1)
  choose(tab, button)
  expect tab.is_disabled(button)
  press(tab, ["p", "p"])
  wait(30s)
  press(tab, ["n", "z"])
  expect tally(tab) == "Spring rain · 4,000 landed, 4 in flower"
  tab.click("Clear it")
  press(tab, ["z"])
  expect tally(tab) == "Spring rain · 4,000 landed, 4 in flower" and tab.is_disabled(button)
}

test "each pour moves on to the next ink, and taking it back returns to its own" {
  set_time_limit(12m)
  tab = open_window()
  for (key, ink) in [("a", 4), ("p", 5), ("p", 1), ("p", 2), ("z", 1), ("z", 5)] {
    press(tab, [key])
    expect is_on(tab, "Ink {ink}")
  }
}

// ## What's left on the paper

test "a hill that's taken back as it pours leaves no funnel, pegs, peas or rain" {
  set_time_limit(24m)
  var visit = Visit()
  visit.stop_composer()
  visit.watch(30)
  visit.tab.click("Ink 2")
  visit.touch(vec2(400, 300))
  visit.watch(6)
  hill = copy visit.twin.sheet.hills[1]
  expect visit.lightness(vec2(400, 280)) < 160 and visit.lightness(hill.board.place(0.25, 22)) < 210
  expect is_on(visit.tab, "Ink 3")

  visit.take_back()
  visit.watch(1)
  expect is_on(visit.tab, "Ink 2")
  pegs = List.filled_by(14, row => hill.board.place(0, F32(row * 2) + below_corner))
  rain = List.filled_by(28, row => hill.board.place(0.25, F32(row)))

  // The pointer's own faint funnel takes three seconds to fade, and has.
  visit.expect_to_show(
    Model(visit.twin.sheet),
    places_around(hill) + pegs + rain + [vec2(400, 280)],
  )
  visit.tab.set_gpu_drawing(false)
  wait(30s)
  expect visit.tab.texts(css(".tally")) == ["Spring rain · 2,000 landed, 2 in flower"]
}

test "taking a hill back from a sealed range leaves it as it was, and its page too" {
  set_time_limit(48m)
  var visit = finished_visit()
  visit.shrink_window()
  visit.tab.press("a")
  visit.twin.paints_by_itself = true
  range = copy visit.twin.sheet
  visit.tab.press("p")
  visit.twin.pour_somewhere()
  visit.watch(30)
  expect visit.tab.texts(css(".tally")) == ["Spring rain · 24,000 landed, 24 in flower"]
  slip = copy visit.twin.sheet
  gone = places_around(slip.hills[11])
    + slip.vines[20..].flat_map(vine => places_on(vine, slip.season.palette()))

  visit.take_back()
  visit.watch(1)
  expect visit.tab.texts(css(".tally")) == ["Spring rain · 22,000 landed, 20 in flower"]
  expect is_finish_of(visit.twin.sheet, range) and visit.twin.sheet.vines.size == 20
  visit.expect_whole_picture()
  visit.expect_to_show(Model(visit.twin.sheet), gone)
  corner = visit.color(seal.place(visit.twin.sheet.size) - vec2(17, 17))
  expect corner.r > corner.g + 100

  visit.reopen()
  wait(500ms)
  expect visit.tab.is_visible("1 of 1") and visit.tab.has_text(css(".caption"), "Your picture")
  expect visit.tab.texts(css(".tally")) == ["Spring rain · 22,000 landed, 20 in flower"]
}

test "the hills that came after one that's taken back keep their own rain and flowers" {
  set_time_limit(24m)
  var visit = Visit()
  visit.shrink_window()
  visit.tab.press("p")
  visit.twin.pour_somewhere()
  visit.watch(25)
  visit.stop_composer()
  visit.watch(30)
  slip = copy visit.twin.sheet.hills[1]
  visit.take_back()
  visit.watch(1)
  expect visit.twin.sheet.batches == [0, 2, 3]
  visit.expect_whole_picture()
  visit.expect_to_show(Model(visit.twin.sheet), places_around(slip))

  visit.reopen()
  visit.watch(1)
  visit.expect_whole_picture()
}
