// Held keys, and the ring that the arrow keys move.
import test_tabs { BrowserTab, css, wait }
import ./tabs { is_on, shows_funnel, small_quiet_window }

with test_tabs

fn hold(tab: BrowserTab, key: Str, repeats: Int) {
  tab.key_down(key)
  for _ in 0..repeats { tab.key_repeat(key) }
  tab.key_up(key)
  wait(1s)
}

test "holding P down doesn't fill the sheet" {
  set_time_limit(12m)
  tab = small_quiet_window()
  hold(tab, "p", 30)
  expect tab.is_enabled("Pour a hill")
}

test "a key that's held acts once, as a shortcut or on a button" {
  set_time_limit(12m)
  tab = small_quiet_window()
  hold(tab, "p", 3)
  tab.focus("Pour a hill")
  hold(tab, "enter", 3)
  wait(20s)
  expect tab.has_text(css(".tally"), "· 6,000 landed")

  for (key, tool) in [("h", "Hurry"), ("m", "Sound"), ("a", "Paint by itself")] {
    hold(tab, key, 3)
    expect is_on(tab, tool)
    tab.focus(tool)
    hold(tab, "enter", 3)
    expect tab.attribute(tool, "aria-pressed") == "false"
  }
}

// The keys aim from (320, 160) in this window, in steps of 16 across and 10 down.
test "a funnel can be placed with the keyboard alone" {
  set_time_limit(12m)
  tab = small_quiet_window()
  hold(tab, "left", 14)
  tab.press("enter")
  wait(1s)
  expect shows_funnel(tab, 80.0, 160.0)
  wait(15s)
  expect tab.has_text(css(".tally"), "· 4,000 landed")
}

// Once its hills have dried, whether the picture is blue at each of a grid of places.
fn survey(tab: BrowserTab) -> List<Bool> {
  wait(25s)
  tab.set_gpu_drawing(true)
  wait(500ms)
  List.filled_by(15, place => {
    color = tab.color_at(css("canvas"), F64(place % 5 * 50 + 60), F64(place / 5 * 50 + 200))
    color.b > color.r
  })
}

test "the keyboard can call off a drag, size a hill and touch a flower, just as a mouse does" {
  set_time_limit(12m)
  by_mouse = small_quiet_window()
  by_mouse.point_at(css("canvas"), 160.0, 60.0)
  by_mouse.pointer_down()
  by_mouse.point_at(css("canvas"), 352.0, 360.0)
  by_mouse.pointer_up()
  wanted = survey(by_mouse)
  by_mouse.close()
  expect wanted.count(is_blue => is_blue) >= 3

  tab = small_quiet_window()
  for (key, times) in [
    ("shift+left", 5),
    ("escape", 1),
    ("shift+left", 5),
    ("tab", 1),
    ("up", 10),
    ("shift+right", 12),
    ("shift+down", 30),
    ("enter", 1),
  ] {
    for _ in 0..times { tab.press(key) }
  }

  expect survey(tab) == wanted and tab.has_text(css(".tally"), "· 4,000 landed")

  // The first hill's first blossom is near (400, 70).
  tab.set_gpu_drawing(false)
  hold(tab, "up", 28)
  hold(tab, "right", 2)
  tab.press("space")
  wait(1s)
  expect tab.is_visible("Stray rattle aster")
}
