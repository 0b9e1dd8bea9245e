// How the page opens. in_browser/ has the rest of the page's tests, in a file for each subject.
import shading { vec2 }
import test_tabs { TestColor, becomes_true, css, open_tab, wait }
import ./world { World }
import ./in_browser/tabs { open_window, press, small_quiet_window, tally }
import ./in_browser/twin { Visit }

with test_tabs

test "a browser with no GPU is told so" {
  expect open_tab("/").is_visible("This page needs WebGPU.")
}

test "the page opens on a red sun, pale paper and peas that are already landing" {
  set_time_limit(12m)
  var visit = Visit()
  visit.watch(1)
  sun = visit.color(visit.twin.sheet.sun)
  expect sun.r > sun.b + 60
  expect visit.lightness(vec2(800, 900)) > 220
  landed = visit.twin.sheet.hills[0].pour.landed
  expect landed > 500
  expect visit.tab.texts(css(".tally")) == ["Spring rain · {landed} landed, 0 in flower"]
}

test "an address paints the same picture again only if it has a seed" {
  set_time_limit(12m)
  tab = small_quiet_window()

  // Peas land at the same pace for any seed, so their count marks the same moment in each visit.
  var world = World.opening(0, 1.6)
  world.advance(3)
  moment = "· {world.sheet.hills[0].pour.landed.with_commas()} landed"

  for (address, is_repeated) in [("/?seed=-3", true), ("/", false), ("/?seed=pea", false)] {
    var skies = List<List<TestColor>>()
    for _ in 0..2 {
      tab.visit(address)
      tab.set_gpu_drawing(false)
      expect becomes_true(10s, () => tab.has_text(css(".tally"), moment))
      tab.set_gpu_drawing(true)
      wait(500ms)
      skies.push(
        List.filled_by(5, step => tab.color_at(css("canvas"), F64(step * 100 + 120), 90.0))
      )
    }

    expect (skies[0] == skies[1]) == is_repeated
  }
}

// This is README.md's example.
test "hurried, seed 7 paints its whole range in 45 seconds, in a wide window or a narrow one" {
  set_time_limit(12m)
  tab = open_window(width: each(640, 390), height: 400)
  tab.press("h")
  wait(45s)
  expect tally(tab) == "Spring rain · 22,000 landed, 20 in flower"
  press(tab, ["r"])
  expect tab.is_visible("Wayward zigzag lily")
}
