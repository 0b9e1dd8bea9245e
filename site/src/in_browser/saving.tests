// Saving the picture as a file.
import test_tabs { BrowserTab, becomes_true, css, wait }
import ./twin { Visit }

with test_tabs

// A small window, at the same moment in each visit.
fn timed_visit() -> Visit {
  var visit = Visit()
  while visit.twin.sheet.age < 9.5 {
    wait(500ms)
    visit.twin.advance(0.5)
  }

  visit.shrink_window()
  visit
}

fn save(tab: BrowserTab) -> List<u8> {
  earlier = tab.downloads().size
  tab.press("s")
  expect becomes_true(5s, () => tab.downloads().size > earlier)

  // A blank picture would compress to almost nothing.
  file = tab.downloads()[earlier].body
  expect file.size > 50_000
  file
}

fn saved_picture(is_asking: Bool) -> List<u8> {
  var visit = timed_visit()
  visit.tab.press("p")
  if is_asking { visit.tab.press("n") }
  visit.watch(1)
  file = save(visit.tab)
  expect visit.tab.is_visible("Clear your picture?") == is_asking
  visit.tab.close()
  file
}

test "the question isn't in a saved picture" {
  set_time_limit(12m)
  expect saved_picture(true) == saved_picture(false)
}

// Saves the picture so many seconds after a pour, and a second after the viewer has `pointed`.
fn saved_after(seconds: Int, pointed: fn(BrowserTab)) -> (BrowserTab, List<u8>) {
  var visit = timed_visit()
  for key in ["a", "p"] { visit.tab.press(key) }
  wait(1s * seconds)
  pointed(visit.tab)
  visit.watch(1)
  (visit.tab, save(visit.tab))
}

fn hover(tab: BrowserTab) { tab.point_at(css("canvas"), 110.0, 150.0) }

fn begin_drag(tab: BrowserTab) {
  hover(tab)
  tab.pointer_down()
  tab.point_at(css("canvas"), 200.0, 300.0)
}

test "a saved picture has no funnel or pegs at the pointer, and a drag that's under way still pours" {
  set_time_limit(24m)
  (untouched, wanted) = saved_after(40, _ => {})
  untouched.close()
  (hovered, while_hovering) = saved_after(40, hover)
  hovered.close()
  expect while_hovering == wanted

  (tab, while_dragging) = saved_after(40, begin_drag)
  expect while_dragging == wanted
  tab.set_gpu_drawing(false)
  tab.pointer_up()
  wait(15s)
  expect tab.has_text(css(".tally"), "· 6,000 landed")
}

type Pointing = mouse | mouse_button | mouse_drag | finger | ring | ring_drag

fn point(tab: BrowserTab, way: Pointing) {
  match way {
    :mouse => hover(tab)
    :mouse_button => {
      hover(tab)
      tab.pointer_down()
    }
    :mouse_drag => begin_drag(tab)
    :finger => tab.finger_down(css("canvas"), 110.0, 150.0)
    :ring => for _ in 0..13 { tab.press("left") }
    :ring_drag => for key in List.filled(13, "left") + ["shift+down"] { tab.press(key) }
  }
}

test "however the viewer points as a hill pours, the preview stays on the easel and out of the file" {
  set_time_limit(24m)
  (untouched, wanted) = saved_after(1, _ => {})
  untouched.close()
  for way in Pointing.all {
    (tab, file) = saved_after(1, pointed => point(pointed, way))
    expect file == wanted

    // This is the frame in which it was saved.
    expect tab.color_at(css("canvas"), 111.0, 141.0).r < 190
    tab.close()
  }
}
