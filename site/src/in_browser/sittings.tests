// Short sittings in which one feature meets another. Each begins with an empty album.
import test_tabs { BrowserTab, becomes_true, css, wait }
import ./tabs { caption, choose, clear_it, open_window, press, reload, tally, touch }

with test_tabs

fn is_on(tab: BrowserTab, button: Str) -> Bool { tab.attribute(button, "aria-pressed") == "true" }

// The first hill has flowered, and no more will come by themselves.
fn first_hill() -> BrowserTab {
  tab = open_window()
  press(tab, ["a"])
  wait(20s)
  tab
}

// This is README.md's example.
test "hurried, seed 7 paints its whole range in 45 seconds, in a wide window or a narrow one" {
  set_time_limit(12m)
  tab = open_window(width: each(640, 390), height: 400)
  tab.press("h")
  wait(45s)
  expect tally(tab) == "Spring rain · 22,000 landed, 20 in flower"
  press(tab, ["r"])
  expect tab.is_visible("Wayward zigzag lily")
}

test "the ink, Hurry and Paint by itself stay as they were, on a copy and on the next sheet" {
  set_time_limit(12m)
  tab = open_window()
  press(tab, ["a", "p"])
  reload(tab)
  press(tab, ["a", "h"])
  choose(tab, "Ink 2")
  press(tab, ["b"])
  choose(tab, "Paint on")
  expect tally(tab) == "Spring rain · 4,000 landed, 4 in flower"
  expect is_on(tab, "Ink 2") and is_on(tab, "Hurry") and not is_on(tab, "Paint by itself")

  clear_it(tab)
  wait(20s)
  expect tally(tab) == "Blue and green · 0 landed, 0 in flower"
  expect is_on(tab, "Ink 2") and is_on(tab, "Hurry") and not is_on(tab, "Paint by itself")
}

test "the copy of a full page takes no hill, gives none back, and gets no page of its own" {
  set_time_limit(24m)
  tab = open_window(width: 640, height: 400)
  for _ in 0..23 { tab.press("p") }
  wait(2s)
  reload(tab)
  press(tab, ["b"])
  choose(tab, "Paint on")
  press(tab, ["p", "z"])
  touch(tab, 30.0, 330.0)
  wait(20s)
  expect tally(tab) == "Spring rain · 48,000 landed, 43 in flower"
  expect tab.texts(css(".hint")) == ["This sheet is full. Take a fresh one to pour more."]
  expect tab.is_disabled("Pour a hill") and tab.is_disabled("Take back a hill")

  clear_it(tab)
  wait(5s)
  press(tab, ["b"])
  expect caption(tab)[0] == "1 of 1"
}

test "a hill that's poured just as a replay begins waits for it to end" {
  set_time_limit(12m)
  tab = first_hill()
  tab.press("p")
  press(tab, ["r"])
  expect tab.is_visible("Stray rattle aster")
  expect becomes_true(20s, () => tab.count(css(".story")) == 0)
  expect tally(tab) == "Spring rain · 2,000 landed, 2 in flower"
  wait(30s)
  expect tally(tab) == "Spring rain · 4,000 landed, 4 in flower"
}

test "in an empty album M turns on the sound, but S saves nothing and H doesn't reach the easel" {
  set_time_limit(12m)
  tab = open_window()
  press(tab, ["a", "b"])
  expect caption(tab)[0] == "The album is empty"
  press(tab, ["m", "s", "h", "b"])
  wait(5s)
  expect tab.downloads().is_empty() and is_on(tab, "Sound") and not is_on(tab, "Hurry")
}

test "a drag that comes back to the flower where it began is a touch" {
  set_time_limit(12m)
  tab = first_hill()
  tab.point_at(css("canvas"), 970.0, 197.0)
  tab.pointer_down()
  for (x, y) in [(1200.0, 600.0), (975.0, 197.0)] {
    tab.point_at(css("canvas"), x, y)
    wait(500ms)
  }

  tab.pointer_up()
  wait(500ms)
  expect tab.is_visible("Stray rattle aster")
  wait(30s)
  expect tally(tab) == "Spring rain · 2,000 landed, 2 in flower"
}

test "each pour moves on to the next ink, and taking it back returns to its own" {
  set_time_limit(12m)
  tab = open_window()
  for (key, ink) in [("a", 4), ("p", 5), ("p", 1), ("p", 2), ("z", 1), ("z", 5)] {
    press(tab, [key])
    expect is_on(tab, "Ink {ink}")
  }
}

test "opening the album calls off a drag, and the next click pours" {
  set_time_limit(12m)
  tab = first_hill()
  tab.point_at(css("canvas"), 300.0, 300.0)
  tab.pointer_down()
  tab.point_at(css("canvas"), 500.0, 700.0)
  press(tab, ["b", "b"])
  tab.pointer_up()
  wait(20s)
  expect tally(tab) == "Spring rain · 2,000 landed, 2 in flower"
  touch(tab, 500.0, 700.0)
  wait(20s)
  expect tally(tab) == "Spring rain · 4,000 landed, 4 in flower"
}
