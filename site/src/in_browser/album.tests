// Looking through the album, and painting on. desk.tests has the same rules without a browser.
import shading { vec2 }
import test_tabs { becomes_true, css, wait }
import ../paint/seal
import ./tabs {
  caption, choose, clear_it, draw_a_frame, is_on, open_window, press, reload, tally, touch,
  wait_for_tally,
}
import ./twin { Visit, finished_visit }

with test_tabs

test "an album with no pages says what will gather there, on bare paper" {
  set_time_limit(12m)
  tab = open_window()
  wait(4s)
  press(tab, ["n"])
  wait_for_tally(tab, "Blue and green")
  choose(tab, "Album")
  expect caption(tab)[0] == "The album is empty" and tab.has_text(css(".caption"), "will gather")
  expect tab.is_disabled("Save the picture") and tab.attribute("Older", "aria-disabled") == "true"
  draw_a_frame(tab)
  paper = tab.color_at(css("canvas"), 800.0, 200.0)
  expect paper.r > 225 and paper.r > paper.b + 40

  press(tab, ["enter"])
  expect tab.has_text(css(".tally"), "Blue and green") and tab.is_focused("Album")
}

test "a sealed sheet's page can be read, touched and saved, and the easel waits for it" {
  set_time_limit(48m)
  tab = open_window()
  press(tab, ["h"])
  wait_for_tally(tab, "Blue and green")
  press(tab, ["b"])
  expect caption(tab) == [
    "1 of 1",
    "Mar 1, 2027 · Painted by itself",
    "Rarest: Wayward zigzag lily, one in 5,555",
    "Spring rain · 22,000 landed, 20 in flower",
  ]

  touch(tab, 1266.0, 162.0)
  wait(9500ms)
  expect tab.texts(css(".story h2, .story .tally")) == ["Wayward zigzag lily", "24 left, 4 right"]
  press(tab, ["escape"])
  wait(1s)
  expect tab.is_visible("1 of 1")
  press(tab, ["escape"])
  expect tab.has_text(css(".tally"), "Blue and green")

  reload(tab)
  expect tab.count(css(".toast")) == 0
  wait(59s)
  tally = tab.texts(css(".tally"))
  press(tab, ["b"])
  touch(tab, 600.0, 100.0)
  wait(500ms)
  press(tab, ["p", "n", "a"])
  tab.set_frame_rate(1)
  wait(5m)
  tab.set_frame_rate(2)
  wait(1s)
  expect caption(tab)[3] == "Spring rain · 22,000 landed, 20 in flower"

  tab.resize(640, 400)
  tab.set_gpu_drawing(true)
  press(tab, ["s"])
  expect becomes_true(5s, () => tab.downloads().size == 1) and tab.downloads()[0].body.size > 50_000
  tab.set_gpu_drawing(false)

  press(tab, ["b"])
  expect tab.texts(css(".tally")) == tally and tab.count(css("dialog")) == 0
  press(tab, ["h"])
  wait_for_tally(tab, "Spring rain · 22,000 landed, 20 in flower")
}

test "a hill that a reload cut short is completed, and the picture can be painted on" {
  set_time_limit(24m)
  tab = open_window()
  press(tab, ["a", "p"])
  wait(1500ms)
  reload(tab)
  expect tab.is_visible("Your last picture is in the album.")
  press(tab, ["b"])
  expect caption(tab) == [
    "1 of 1",
    "Mar 1, 2027 · Your picture",
    "Rarest: Stray rattle aster, one in 1,096",
    "Spring rain · 4,000 landed, 4 in flower",
  ]

  choose(tab, "Paint on")
  expect tab.count(css("dialog")) == 0
  press(tab, ["p", "p"])
  wait(30s)
  expect tab.texts(css(".tally")) == ["Spring rain · 8,000 landed, 9 in flower"]
  press(tab, ["r"])
  expect tab.is_visible("Wayward zigzag lily")
  press(tab, ["n"])
  choose(tab, "Clear it")
  wait(5s)
  expect tab.has_text(css(".tally"), "Blue and green")

  press(tab, ["p", "b"])
  expect tab.is_visible("1 of 2") and tab.has_text(css(".tally"), "· 8,000 landed")
  choose(tab, "Older")
  expect tab.is_visible("2 of 2") and tab.has_text(css(".tally"), "· 4,000 landed")

  // Now the easel has a picture of the viewer's. All of this is by keyboard.
  for key in ["enter", "escape"] {
    tab.focus("Older")
    press(tab, ["tab", "enter"])
    expect tab.is_visible("Clear your picture?") and tab.is_focused("Keep it")
    press(tab, [key])
    expect tab.count(css("dialog")) == 0 and tab.is_visible("2 of 2")
  }

  press(tab, ["enter", "tab", "enter"])
  expect tab.texts(css(".tally")) == ["Spring rain · 4,000 landed, 4 in flower"]
  press(tab, ["b"])
  expect tab.is_visible("1 of 3") and tab.has_text(css(".tally"), "Blue and green")
}

test "in an empty album M turns on the sound, but S saves nothing and H doesn't reach the easel" {
  set_time_limit(12m)
  tab = open_window()
  press(tab, ["a", "b"])
  expect caption(tab)[0] == "The album is empty"
  press(tab, ["m", "s", "h", "b"])
  wait(5s)
  expect tab.downloads().is_empty() and is_on(tab, "Sound") and not is_on(tab, "Hurry")
}

test "the ink, Hurry and Paint by itself stay as they were, on a copy and on the next sheet" {
  set_time_limit(12m)
  tab = open_window()
  press(tab, ["a", "p"])
  reload(tab)
  press(tab, ["a", "h"])
  choose(tab, "Ink 2")
  press(tab, ["b"])
  choose(tab, "Paint on")
  expect tally(tab) == "Spring rain · 4,000 landed, 4 in flower"
  expect is_on(tab, "Ink 2") and is_on(tab, "Hurry") and not is_on(tab, "Paint by itself")

  clear_it(tab)
  wait(20s)
  expect tally(tab) == "Blue and green · 0 landed, 0 in flower"
  expect is_on(tab, "Ink 2") and is_on(tab, "Hurry") and not is_on(tab, "Paint by itself")
}

test "the copy of a full page takes no hill, gives none back, and gets no page of its own" {
  set_time_limit(24m)
  tab = open_window(width: 640, height: 400)
  for _ in 0..23 { tab.press("p") }
  wait(2s)
  reload(tab)
  press(tab, ["b"])
  choose(tab, "Paint on")
  press(tab, ["p", "z"])
  touch(tab, 30.0, 330.0)
  wait(20s)
  expect tally(tab) == "Spring rain · 48,000 landed, 43 in flower"
  expect tab.texts(css(".hint")) == ["This sheet is full. Take a fresh one to pour more."]
  expect tab.is_disabled("Pour a hill") and tab.is_disabled("Take back a hill")

  clear_it(tab)
  wait(5s)
  press(tab, ["b"])
  expect caption(tab)[0] == "1 of 1"
}

// ## A page's picture

test "after a reload, a page has every hill, vine and blossom where it was, on a phone too" {
  set_time_limit(48m)
  var visit = finished_visit()
  visit.tab.press("p")
  visit.twin.pour_somewhere()
  wait(30s)
  for _ in 0..60 { visit.twin.advance(0.5) }
  view = copy visit.twin.gaze.view

  visit.reopen()
  visit.watch(1)
  expect visit.tab.is_visible("1 of 1") and visit.tab.has_text(css(".caption"), "Your picture")
  expect visit.tab.texts(css(".tally")) == ["Spring rain · 24,000 landed, 24 in flower"]
  expect visit.twin.gaze.view == view
  visit.expect_whole_picture()
  corner = visit.color(seal.place(visit.twin.sheet.size) - vec2(17, 17))
  expect corner.r > corner.g + 100

  visit.resize(390, 800)
  visit.watch(1)
  visit.expect_whole_picture()
  visit.tab.set_gpu_drawing(false)
  for vine in visit.twin.sheet.vines {
    pixel = visit.pixel_of(vine.crown)
    visit.tab.finger_down(css("canvas"), F64(pixel.x), F64(pixel.y))
    visit.tab.finger_up()
    wait(4500ms)
    bounces = visit.tab.texts(css(".bounces span"))
    expect bounces.size > 12
    for row, way in bounces { expect (way == "R") == vine.route.goes_right(row) }
    visit.tab.press("escape")
    wait(3s)
  }
}

test "a sheet that was widened is shown whole, in the narrow window that it began in" {
  set_time_limit(12m)
  var visit = Visit(width: 800)
  visit.stop_composer()
  visit.resize(1600, 1000)
  wait(500ms)
  visit.twin.advance(0.5)
  visit.touch(vec2(100, 400))
  visit.watch(30)
  visit.resize(800, 1000)

  visit.reopen()
  visit.watch(1)
  sheet = visit.twin.sheet
  expect visit.tab.texts(css(".tally")) == ["Spring rain · 4,000 landed, 4 in flower"]
  expect sheet.hills[1].board.spout.x < 0
  for place in sheet.hills.map(hill => hill.board.spout) + sheet.vines.map(vine => vine.crown) {
    expect 10 < visit.pixel_of(place).x < 790 and 10 < visit.pixel_of(place).y < 940
  }

  visit.expect_whole_picture()
}
