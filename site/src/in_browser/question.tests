// The question that's asked before a fresh sheet takes the viewer's picture.
import test_tabs { BrowserTab, css, wait }
import ../clearance { tray_pixels }
import ../tray
import ./tabs { small_quiet_window, touch }
import ./twin { Visit }

with test_tabs

const question = "Clear your picture?"

fn ask(tab: BrowserTab) {
  tab.press("n")
  wait(500ms)
  expect tab.is_visible(question) and tab.is_focused("Keep it")
}

test "a slip onto Fresh sheet doesn't wipe the viewer's picture" {
  set_time_limit(12m)
  tab = small_quiet_window()
  tab.press("p")
  tab.click("Fresh sheet")
  wait(20s)
  expect tab.has_text(css(".tally"), "Spring rain · 4,000 landed")
}

test "no key or tool clears the viewer's picture, even if it's pressed twice" {
  set_time_limit(12m)
  tab = small_quiet_window()
  touch(tab, 80.0, 160.0)
  for key in tray.commands.map(command => command.keys) + ["enter", "space"] {
    for _ in 0..2 {
      tab.press(key)
      wait(500ms)
    }
  }

  for tool in tab.bounding_boxes(css(".tray button")) {
    for _ in 0..2 {
      touch(tab, tool.x + tool.width / 2.0, tool.y + tool.height / 2.0)
      wait(500ms)
    }
  }

  // A replay's caption hides the tally.
  tab.press("escape")
  wait(5s)
  expect tab.has_text(css(".tally"), "Spring rain")
}

test "a sheet that isn't the viewer's is cleared with no question" {
  set_time_limit(12m)
  tab = Visit().tab
  wait(4500ms)
  tab.press("n")
  for _ in 0..10 {
    wait(500ms)
    expect not tab.is_visible(question)
  }

  expect tab.has_text(css(".tally"), "Blue and green")
}

test "the question waits while the painting goes on, and only Clear it clears" {
  set_time_limit(12m)
  tab = Visit().tab
  tab.press("p")
  tab.press("n")
  ask(tab)
  tab.press("n")
  wait(20s)
  expect tab.is_visible(question) and tab.has_text(css(".tally"), "Spring rain · 6,")

  tab.press("enter")
  wait(5s)
  expect not tab.is_visible(question) and tab.has_text(css(".tally"), "Spring rain")

  ask(tab)
  tab.click("Clear it")
  wait(500ms)
  tab.press("n")
  wait(4500ms)
  expect not tab.is_visible(question) and tab.has_text(css(".tally"), "Blue and green")

  tab.press("n")
  wait(5s)
  expect not tab.is_visible(question) and tab.has_text(css(".tally"), "Persimmon dusk")
}

test "a touch on the paper or Escape closes the question, and does nothing else" {
  set_time_limit(12m)
  tab = Visit().tab
  tab.click("Paint by itself")
  tab.press("p")
  for is_touched in [true, false] {
    tab.click("Fresh sheet")
    wait(500ms)
    expect tab.is_visible(question)
    if is_touched { touch(tab, 300.0, 700.0) } else { tab.press("escape") }
    wait(500ms)
    expect not tab.is_visible(question) and tab.is_focused("Fresh sheet")
  }

  wait(20s)
  expect tab.has_text(css(".tally"), "Spring rain · 4,000 landed")

  // Either one would have ended a replay.
  tab.press("r")
  for is_touched in [true, false] {
    ask(tab)
    if is_touched { touch(tab, 300.0, 700.0) } else { tab.press("escape") }
    wait(2s)
    expect not tab.is_visible(question) and tab.count(css(".story")) == 1
  }
}

test "the question outlasts a held Enter, a finger that was down already, and a lost GPU" {
  set_time_limit(12m)
  tab = small_quiet_window()
  tab.press("p")
  tab.finger_down(css("canvas"), 80.0, 160.0)
  tab.focus("Fresh sheet")
  tab.key_down("enter")
  wait(500ms)
  tab.key_repeat("enter")
  tab.key_up("enter")
  tab.finger_up()
  wait(500ms)
  expect tab.is_visible(question)

  tab.lose_gpu(1s)
  wait(6s)
  expect tab.is_visible(question) and tab.is_focused("Keep it")
  tab.tap("Keep it")
  wait(500ms)

  // The first finger poured nothing, and has made way for another.
  tab.finger_down(css("canvas"), 80.0, 160.0, finger: 2)
  tab.finger_up(finger: 2)
  wait(15s)
  expect tab.has_text(css(".tally"), "Spring rain · 6,000 landed")
}

test "the question fits a phone, whichever way it's held" {
  set_time_limit(12m)
  tab = small_quiet_window()
  tab.press("p")
  ask(tab)
  for (width, height) in [(320, 568), (568, 320)] {
    tab.resize(width, height)
    box = tab.bounding_box(css("dialog"))
    expect box.x >= 0.0 and box.x + box.width <= F64(width)
    expect box.y >= 0.0 and box.y + box.height <= F64(height) - tray_pixels
    expect not tab.overflows_horizontally(css("dialog"))
    expect tab.bounding_boxes(css("dialog button")).all(button => button.height >= 40.0)
  }
}
