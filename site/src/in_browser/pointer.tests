// A mouse or a finger on the paper.
import shading { vec2 }
import test_tabs { BrowserTab, becomes_true, css, wait }
import ../clearance { tray_pixels }
import ./tabs { first_hill, open_window, press, reload, tally, touch }
import ./twin { Visit }

with test_tabs

test "a click places a funnel, and a hill rises under it" {
  set_time_limit(12m)
  var visit = Visit()
  visit.stop_composer()
  visit.touch(vec2(300, 400))
  visit.watch(1)
  slope = vec2(300, visit.twin.sheet.hills[1].board.ground - 150)
  expect visit.lightness(vec2(300, 365)) < 140 and visit.lightness(slope) > 220
  visit.watch(13)
  expect visit.lightness(slope) < 150
}

test "a faint funnel follows the pointer, and fades if it's left alone" {
  set_time_limit(12m)
  var visit = Visit()
  visit.stop_composer()
  visit.tab.point_at(css("canvas"), 200.0, 400.0)
  visit.watch(1)
  expect visit.lightness(vec2(200, 365)) < 180
  visit.watch(3)
  expect visit.lightness(vec2(200, 365)) > 210
}

test "on a phone, a finger pours, a second finger is ignored, and the picture can be saved" {
  set_time_limit(12m)
  tab = Visit().tab
  tab.resize(390, 800)
  tab.tap("Paint by itself")
  tab.finger_down(css("canvas"), 100.0, 600.0)
  tab.finger_down(css("canvas"), 300.0, 620.0, finger: 2)
  tab.finger_up(finger: 2)
  tab.finger_up()
  wait(15s)
  expect tab.has_text(css(".tally"), "· 4,000 landed")
  expect tab.bounding_box(css(".tray")).height < 60.0
  expect tab.bounding_box(css(".tray")).y >= 800.0 - tray_pixels

  tab.set_gpu_drawing(true)
  tab.tap("Save the picture")
  expect becomes_true(5s, () => tab.downloads().size == 1)

  // A blank picture would compress to almost nothing.
  file = tab.downloads()[0]
  expect file.name == "where-the-odd-peas-land.png" and file.body.size > 50_000
}

// ## Touches and drags

// A phone's sheet, widened while it was turned, so that it's now shown very small.
fn widened_sheet() -> BrowserTab {
  tab = open_window(width: 390, height: 800)
  press(tab, ["a"])
  wait(20s)
  tab.resize(800, 390)
  wait(500ms)
  tab.finger_down(css("canvas"), 100.0, 150.0)
  tab.finger_up()
  wait(25s)
  tab.resize(390, 800)
  wait(500ms)
  tab
}

// Presses the Stray rattle aster, and moves this far before letting go.
fn slip(tab: BrowserTab, right: F64, down: F64, is_mouse: Bool = false) {
  if is_mouse {
    tab.point_at(css("canvas"), 206.0, 528.0)
    tab.pointer_down()
    tab.point_at(css("canvas"), 206.0 + right, 528.0 + down)
    tab.pointer_up()
  } else {
    tab.finger_down(css("canvas"), 206.0, 528.0)
    tab.finger_move(css("canvas"), 206.0 + right, 528.0 + down)
    tab.finger_up()
  }

  wait(500ms)
}

fn expect_replay_and_end_it(tab: BrowserTab) {
  expect tab.is_visible("Stray rattle aster")
  press(tab, ["escape"])
  wait(3s)
}

test "on a widened sheet, a finger that slips on a flower replays it, and a long move pours" {
  set_time_limit(12m)
  tab = widened_sheet()
  for right in [5.0, 9.0] {
    slip(tab, right, 0.0)
    expect_replay_and_end_it(tab)
  }

  expect tab.has_text(css(".tally"), "· 4,000 landed")
  slip(tab, 40.0, 0.0)
  wait(15s)
  expect tab.has_text(css(".tally"), "· 6,000 landed")
}

const ten_pixel_moves = [(10.0, 0.0), (-6.0, 8.0), (0.0, -10.0), (-8.0, -6.0)]

test "on a small sheet up to 10 pixels is a touch and more is a drag, for any pointer or screen" {
  set_time_limit(24m)
  tab = widened_sheet()
  if each(false, true) {
    reload(tab)
    press(tab, ["b"])
  }

  for (is_mouse, pixel_ratio) in [(true, 1.0), (false, 1.0), (false, 2.625), (true, 1.1)] {
    tab.resize(390, 800, pixel_ratio)
    for (right, down) in ten_pixel_moves {
      slip(tab, right, down, is_mouse)
      expect_replay_and_end_it(tab)
    }

    // On the easel it pours a hill, which is taken back before it can hide the flower.
    slip(tab, 8.0, 7.0, is_mouse)
    expect tab.count(css(".story")) == 0
    press(tab, ["z"])
  }

  wait(15s)
  expect tab.has_text(css(".tally"), "· 4,000 landed")
}

test "a longer move is still a touch where it's short beside the sheet" {
  set_time_limit(12m)
  tab = first_hill()
  tab.point_at(css("canvas"), 1000.0, 175.0)
  tab.pointer_down()
  tab.point_at(css("canvas"), 1040.0, 175.0)
  tab.pointer_up()
  wait(500ms)
  expect tab.count(css(".story")) == 1
}

test "a drag that comes back to the flower where it began is a touch" {
  set_time_limit(12m)
  tab = first_hill()
  tab.point_at(css("canvas"), 970.0, 197.0)
  tab.pointer_down()
  for (x, y) in [(1200.0, 600.0), (975.0, 197.0)] {
    tab.point_at(css("canvas"), x, y)
    wait(500ms)
  }

  tab.pointer_up()
  wait(500ms)
  expect tab.is_visible("Stray rattle aster")
  wait(30s)
  expect tally(tab) == "Spring rain · 2,000 landed, 2 in flower"
}

test "opening the album calls off a drag, and the next click pours" {
  set_time_limit(12m)
  tab = first_hill()
  tab.point_at(css("canvas"), 300.0, 300.0)
  tab.pointer_down()
  tab.point_at(css("canvas"), 500.0, 700.0)
  press(tab, ["b", "b"])
  tab.pointer_up()
  wait(20s)
  expect tally(tab) == "Spring rain · 2,000 landed, 2 in flower"
  touch(tab, 500.0, 700.0)
  wait(20s)
  expect tally(tab) == "Spring rain · 4,000 landed, 4 in flower"
}
