import test_tabs { BrowserTab, css, open_blank_tab, wait }

with test_tabs

const greeting = "Your last picture is in the album."
const complaint = "This picture couldn't be kept."

// A window that draws nothing until it's told to.
pub fn open_window(seed: Int = 7, width: Int = 1600, height: Int = 1000) -> BrowserTab {
  tab = open_blank_tab()
  tab.add_gpu()
  tab.resize(width, height)
  tab.set_frame_rate(2)
  tab.visit("/?seed={seed}")
  tab.set_gpu_drawing(false)
  wait(1s)
  tab
}

// A reload would turn the drawing back on.
pub fn reload(tab: BrowserTab) {
  tab.reload()
  tab.set_gpu_drawing(false)
  wait(2s)
}

// Presses each key, and lets a frame pass after it.
pub fn press(tab: BrowserTab, keys: [Str]) {
  for key in keys {
    tab.press(key)
    wait(500ms)
  }
}

test "a visit says that the last picture is in the album, once there's one of the viewer's" {
  set_time_limit(12m)
  tab = open_window()
  reload(tab)
  press(tab, ["a", "p"])
  wait(2s)
  expect not tab.is_visible(greeting)
  reload(tab)
  expect tab.is_visible(greeting) and tab.has_text(css(".tally"), "Spring rain")
  expect tab.browser_messages().is_empty()

  wait(15s)
  press(tab, ["p", "p"])
  expect not tab.is_visible(greeting)
}

test "a page that the browser won't keep is told of once for each sheet, and the painting goes on" {
  set_time_limit(12m)
  tab = open_window()
  tab.set_storage_full(true)
  press(tab, ["a"])
  for season in ["Spring rain · 6,000 landed", "Blue and green · 4,000 landed"] {
    press(tab, ["p", "p"])
    expect tab.count(css(".toast"), showing: complaint) == 1
    wait(15s)
    expect tab.has_text(css(".tally"), season) and not tab.is_visible(complaint)
    press(tab, ["p", "n"])
    expect not tab.is_visible(complaint)
    tab.click("Clear it")
    wait(5s)
  }
}
