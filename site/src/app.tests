import shading { vec2 }
import test_tabs { TestColor, becomes_true, css, open_tab, wait }
import ./paint/model { Model }
import ./paint/pegs { below_corner }
import ./paint/seal
import ./tracing { is_finish_of }
import ./world { World }
import ./in_browser/tabs { small_quiet_window }
import ./in_browser/twin { Visit, finished_visit, places_around, places_on }

with test_tabs

test "a browser with no GPU is told so" {
  expect open_tab("/").is_visible("This page needs WebGPU.")
}

test "the page opens on a red sun, pale paper and peas that are already landing" {
  set_time_limit(12m)
  var visit = Visit()
  visit.watch(1)
  sun = visit.color(visit.twin.sheet.sun)
  expect sun.r > sun.b + 60
  expect visit.lightness(vec2(800, 900)) > 220
  landed = visit.twin.sheet.hills[0].pour.landed
  expect landed > 500
  expect visit.tab.texts(css(".tally")) == ["Spring rain · {landed} landed, 0 in flower"]
}

test "a click places a funnel, and a hill rises under it" {
  set_time_limit(12m)
  var visit = Visit()
  visit.stop_composer()
  visit.touch(vec2(300, 400))
  visit.watch(1)
  slope = vec2(300, visit.twin.sheet.hills[1].board.ground - 150)
  expect visit.lightness(vec2(300, 365)) < 140 and visit.lightness(slope) > 220
  visit.watch(13)
  expect visit.lightness(slope) < 150
}

test "the tools stop the composer, hurry it, pour, replay and take a fresh sheet" {
  set_time_limit(12m)
  tab = Visit().tab
  expect tab.texts(css(".hint")) == ["Touch the paper to place a funnel, or drag to size its hill."]
  expect tab.is_disabled("Replay a fall, the luckiest first")
  tab.click("Paint by itself")
  tab.press("h")
  tab.click("Sound")
  expect tab.attribute("Sound", "aria-pressed") == "true"
  wait(8s)
  expect tab.texts(css(".title p")) == [
    "Touch a flower to replay its fall, or the paper to pour.",
    "Spring rain · 2,000 landed, 2 in flower",
  ]

  tab.click("Replay a fall, the luckiest first")
  wait(1s)
  expect tab.is_visible("Stray rattle aster")
  tab.press("escape")
  tab.click("Ink 2")
  wait(2s)
  expect not tab.is_visible("Stray rattle aster")
    and tab.attribute("Ink 2", "aria-pressed") == "true"

  tab.click("Pour a hill")
  wait(4s)
  expect tab.has_text(css(".tally"), "· 4,000 landed")
  tab.click("Fresh sheet")
  wait(500ms)
  tab.click("Clear it")
  wait(5s)
  expect tab.texts(css(".tally")) == ["Blue and green · 0 landed, 0 in flower"]

  for _ in 0..24 { tab.press("p") }
  wait(500ms)
  expect tab.texts(css(".hint")) == ["This sheet is full. Take a fresh one to pour more."]
}

test "a faint funnel follows the pointer, and fades if it's left alone" {
  set_time_limit(12m)
  var visit = Visit()
  visit.stop_composer()
  visit.tab.point_at(css("canvas"), 200.0, 400.0)
  visit.watch(1)
  expect visit.lightness(vec2(200, 365)) < 180
  visit.watch(3)
  expect visit.lightness(vec2(200, 365)) > 210
}

test "on a phone, a finger pours, a second finger is ignored, and the picture can be saved" {
  set_time_limit(12m)
  tab = Visit().tab
  tab.resize(390, 800)
  tab.tap("Paint by itself")
  tab.finger_down(css("canvas"), 100.0, 600.0)
  tab.finger_down(css("canvas"), 300.0, 620.0, finger: 2)
  tab.finger_up(finger: 2)
  tab.finger_up()
  wait(15s)
  expect tab.has_text(css(".tally"), "· 4,000 landed")
  expect tab.bounding_box(css(".tray")).height < 60.0
  expect tab.bounding_box(css(".tray")).y >= 800.0 - 53.0

  tab.set_gpu_drawing(true)
  tab.tap("Save the picture")
  expect becomes_true(5s, () => tab.downloads().size == 1)

  // A blank picture would compress to almost nothing.
  file = tab.downloads()[0]
  expect file.name == "where-the-odd-peas-land.png" and file.body.size > 50_000
}

test "an address paints the same picture again only if it has a seed" {
  set_time_limit(12m)
  tab = small_quiet_window()

  // Peas land at the same pace for any seed, so their count marks the same moment in each visit.
  var world = World.opening(0, 1.6)
  world.advance(3)
  moment = "· {world.sheet.hills[0].pour.landed.with_commas()} landed"

  for (address, is_repeated) in [("/?seed=-3", true), ("/", false), ("/?seed=pea", false)] {
    var skies = List<List<TestColor>>()
    for _ in 0..2 {
      tab.visit(address)
      tab.set_gpu_drawing(false)
      expect becomes_true(10s, () => tab.has_text(css(".tally"), moment))
      tab.set_gpu_drawing(true)
      wait(500ms)
      skies.push(
        List.filled_by(5, step => tab.color_at(css("canvas"), F64(step * 100 + 120), 90.0))
      )
    }

    expect (skies[0] == skies[1]) == is_repeated
  }
}

test "after a reload, a page has every hill, vine and blossom where it was, on a phone too" {
  set_time_limit(48m)
  var visit = finished_visit()
  visit.tab.press("p")
  visit.twin.pour_somewhere()
  wait(30s)
  for _ in 0..60 { visit.twin.advance(0.5) }
  view = copy visit.twin.gaze.view

  visit.reopen()
  visit.watch(1)
  expect visit.tab.is_visible("1 of 1") and visit.tab.has_text(css(".caption"), "Your picture")
  expect visit.tab.texts(css(".tally")) == ["Spring rain · 24,000 landed, 24 in flower"]
  expect visit.twin.gaze.view == view
  visit.expect_whole_picture()
  corner = visit.color(seal.place(visit.twin.sheet.size) - vec2(17, 17))
  expect corner.r > corner.g + 100

  visit.resize(390, 800)
  visit.watch(1)
  visit.expect_whole_picture()
  visit.tab.set_gpu_drawing(false)
  for vine in visit.twin.sheet.vines {
    pixel = visit.pixel_of(vine.crown)
    visit.tab.finger_down(css("canvas"), F64(pixel.x), F64(pixel.y))
    visit.tab.finger_up()
    wait(4500ms)
    bounces = visit.tab.texts(css(".bounces span"))
    expect bounces.size > 12
    for row, way in bounces { expect (way == "R") == vine.route.goes_right(row) }
    visit.tab.press("escape")
    wait(3s)
  }
}

test "a sheet that was widened is shown whole, in the narrow window that it began in" {
  set_time_limit(12m)
  var visit = Visit(width: 800)
  visit.stop_composer()
  visit.resize(1600, 1000)
  wait(500ms)
  visit.twin.advance(0.5)
  visit.touch(vec2(100, 400))
  visit.watch(30)
  visit.resize(800, 1000)

  visit.reopen()
  visit.watch(1)
  sheet = visit.twin.sheet
  expect visit.tab.texts(css(".tally")) == ["Spring rain · 4,000 landed, 4 in flower"]
  expect sheet.hills[1].board.spout.x < 0
  for place in sheet.hills.map(hill => hill.board.spout) + sheet.vines.map(vine => vine.crown) {
    expect 10 < visit.pixel_of(place).x < 790 and 10 < visit.pixel_of(place).y < 940
  }

  visit.expect_whole_picture()
}

test "a hill that's taken back as it pours leaves no funnel, pegs, peas or rain" {
  set_time_limit(24m)
  var visit = Visit()
  visit.stop_composer()
  visit.watch(30)
  visit.tab.click("Ink 2")
  visit.touch(vec2(400, 300))
  visit.watch(6)
  hill = copy visit.twin.sheet.hills[1]
  expect visit.lightness(vec2(400, 280)) < 160 and visit.lightness(hill.board.place(0.25, 22)) < 210
  expect visit.tab.attribute("Ink 3", "aria-pressed") == "true"

  visit.take_back()
  visit.watch(1)
  expect visit.tab.attribute("Ink 2", "aria-pressed") == "true"
  pegs = List.filled_by(14, row => hill.board.place(0, F32(row * 2) + below_corner))
  rain = List.filled_by(28, row => hill.board.place(0.25, F32(row)))

  // The pointer's own faint funnel takes three seconds to fade, and has.
  visit.expect_to_show(
    Model(visit.twin.sheet),
    places_around(hill) + pegs + rain + [vec2(400, 280)],
  )
  visit.tab.set_gpu_drawing(false)
  wait(30s)
  expect visit.tab.texts(css(".tally")) == ["Spring rain · 2,000 landed, 2 in flower"]
}

test "taking a hill back from a sealed range leaves it as it was, and its page too" {
  set_time_limit(48m)
  var visit = finished_visit()
  visit.shrink_window()
  visit.tab.press("a")
  visit.twin.paints_by_itself = true
  range = copy visit.twin.sheet
  visit.tab.press("p")
  visit.twin.pour_somewhere()
  visit.watch(30)
  expect visit.tab.texts(css(".tally")) == ["Spring rain · 24,000 landed, 24 in flower"]
  slip = copy visit.twin.sheet
  gone = places_around(slip.hills[11])
    + slip.vines[20..].flat_map(vine => places_on(vine, slip.season.palette()))

  visit.take_back()
  visit.watch(1)
  expect visit.tab.texts(css(".tally")) == ["Spring rain · 22,000 landed, 20 in flower"]
  expect is_finish_of(visit.twin.sheet, range) and visit.twin.sheet.vines.size == 20
  visit.expect_whole_picture()
  visit.expect_to_show(Model(visit.twin.sheet), gone)
  corner = visit.color(seal.place(visit.twin.sheet.size) - vec2(17, 17))
  expect corner.r > corner.g + 100

  visit.reopen()
  wait(500ms)
  expect visit.tab.is_visible("1 of 1") and visit.tab.has_text(css(".caption"), "Your picture")
  expect visit.tab.texts(css(".tally")) == ["Spring rain · 22,000 landed, 20 in flower"]
}

test "the hills that came after one that's taken back keep their own rain and flowers" {
  set_time_limit(24m)
  var visit = Visit()
  visit.shrink_window()
  visit.tab.press("p")
  visit.twin.pour_somewhere()
  visit.watch(25)
  visit.stop_composer()
  visit.watch(30)
  slip = copy visit.twin.sheet.hills[1]
  visit.take_back()
  visit.watch(1)
  expect visit.twin.sheet.batches == [0, 2, 3]
  visit.expect_whole_picture()
  visit.expect_to_show(Model(visit.twin.sheet), places_around(slip))

  visit.reopen()
  visit.watch(1)
  visit.expect_whole_picture()
}
