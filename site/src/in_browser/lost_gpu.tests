// A browser may take its GPU away for a while.
import test_tabs { css, wait }
import ./tabs { shows_funnel, small_quiet_window }
import ./twin { Visit }

with test_tabs

test "the picture comes back as it was after the GPU is lost" {
  set_time_limit(12m)
  var visit = Visit()
  visit.stop_composer()
  visit.watch(25)
  board = visit.twin.sheet.hills[0].board
  places = [board.place(0.25, 24), board.place(0, 36), visit.twin.sheet.vines[0].crown]
  before = places.map(at => visit.lightness(at))
  visit.tab.lose_gpu(1s)
  visit.watch(5)
  for number, at in places { expect (visit.lightness(at) - before[number]).abs() <= 6 }
}

test "a finger that's lifted while the GPU is away leaves no funnel hanging" {
  set_time_limit(12m)
  tab = small_quiet_window()
  tab.finger_down(css("canvas"), 80.0, 160.0)
  expect shows_funnel(tab, 80.0, 160.0)
  tab.lose_gpu(1s)
  wait(500ms)
  tab.finger_up()
  wait(8s)
  expect not shows_funnel(tab, 80.0, 160.0)
}

test "however a press ends while the GPU is away, it's over, and the next one pours" {
  set_time_limit(12m)
  tab = small_quiet_window()
  for ending in ["lift", "cancel", "click"] {
    for is_seen_first in [true, false] {
      if ending == "click" {
        tab.point_at(css("canvas"), 80.0, 160.0)
        tab.pointer_down()
      } else {
        tab.finger_down(css("canvas"), 80.0, 160.0)
      }

      if is_seen_first { wait(500ms) }
      tab.lose_gpu(1s)
      wait(500ms)
      match ending {
        "lift" => tab.finger_up()
        "cancel" => tab.cancel_touch()
        else => tab.pointer_up()
      }

      wait(8s)
      expect not shows_funnel(tab, 80.0, 160.0)
    }
  }

  tab.pointer_down()
  tab.pointer_up()
  wait(15s)
  expect tab.has_text(css(".tally"), "· 4,000 landed")
}
