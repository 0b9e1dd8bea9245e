// The tray's buttons, and its shape.
import test_tabs { css, wait }
import ../clearance { tray_pixels }
import ./tabs { is_on, open_window, press, reload }
import ./twin { Visit }

with test_tabs

test "the tools stop the composer, hurry it, pour, replay and take a fresh sheet" {
  set_time_limit(12m)
  tab = Visit().tab
  expect tab.texts(css(".hint")) == ["Touch the paper to place a funnel, or drag to size its hill."]
  expect tab.is_disabled("Replay a fall, the luckiest first")
  tab.click("Paint by itself")
  tab.press("h")
  tab.click("Sound")
  expect is_on(tab, "Sound")
  wait(8s)
  expect tab.texts(css(".title p")) == [
    "Touch a flower to replay its fall, or the paper to pour.",
    "Spring rain · 2,000 landed, 2 in flower",
  ]

  tab.click("Replay a fall, the luckiest first")
  wait(1s)
  expect tab.is_visible("Stray rattle aster")
  tab.press("escape")
  tab.click("Ink 2")
  wait(2s)
  expect not tab.is_visible("Stray rattle aster") and is_on(tab, "Ink 2")

  tab.click("Pour a hill")
  wait(4s)
  expect tab.has_text(css(".tally"), "· 4,000 landed")
  tab.click("Fresh sheet")
  wait(500ms)
  tab.click("Clear it")
  wait(5s)
  expect tab.texts(css(".tally")) == ["Blue and green · 0 landed, 0 in flower"]

  for _ in 0..24 { tab.press("p") }
  wait(500ms)
  expect tab.texts(css(".hint")) == ["This sheet is full. Take a fresh one to pour more."]
}

test "the tray is one row, and it and the caption fit a phone, whichever way it's held" {
  set_time_limit(12m)
  tab = open_window(seed: 2)
  press(tab, ["a", "p"])
  reload(tab)
  for (width, height) in [(320, 500), (375, 553), (390, 800), (568, 320)] {
    tab.resize(width, height)
    button = tab.bounding_box("Album")
    for _ in 0..2 {
      press(tab, ["b"])
      expect tab.bounding_box(css(".tray")).y >= F64(height) - tray_pixels
      expect tab.bounding_box("Album") == button
      expect not tab.overflows_horizontally(css(".tray > div, .tray button, .title"))
      for box in tab.bounding_boxes(css(".tray button, .title, .toast")) {
        expect box.x >= 0.0 and box.x + box.width <= F64(width) and box.width >= 22.0
      }
    }
  }
}
