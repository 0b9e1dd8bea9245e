// The pointer on the canvas, in a browser.
import test_tabs { BrowserTab, css, wait }
import ./shelf { open_window, press }

with test_tabs

// A phone's sheet, widened while it was turned, so that it's now shown very small.
fn widened_sheet() -> BrowserTab {
  tab = open_window(width: 390, height: 800)
  press(tab, ["a"])
  wait(20s)
  tab.resize(800, 390)
  wait(500ms)
  tab.finger_down(css("canvas"), 100.0, 150.0)
  tab.finger_up()
  wait(25s)
  tab.resize(390, 800)
  wait(500ms)
  tab
}

// Puts a finger on the Stray rattle aster, and moves it this far before it's lifted.
fn slip(tab: BrowserTab, right: F64, down: F64) {
  tab.finger_down(css("canvas"), 206.0, 528.0)
  tab.finger_move(css("canvas"), 206.0 + right, 528.0 + down)
  tab.finger_up()
  wait(500ms)
}

fn expect_replay_and_end_it(tab: BrowserTab) {
  expect tab.is_visible("Stray rattle aster")
  press(tab, ["escape"])
  wait(3s)
}

test "on a widened sheet, a finger that slips on a flower replays it, and a long move pours" {
  set_time_limit(12m)
  tab = widened_sheet()
  for right in [5.0, 9.0] {
    slip(tab, right, 0.0)
    expect_replay_and_end_it(tab)
  }

  expect tab.has_text(css(".tally"), "· 4,000 landed")
  slip(tab, 40.0, 0.0)
  wait(15s)
  expect tab.has_text(css(".tally"), "· 6,000 landed")
}
