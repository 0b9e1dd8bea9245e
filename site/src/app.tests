import shading { vec2 }
import test_tabs { BrowserTab, TestColor, becomes_true, css, open_tab, wait }
import ./paint/air
import ./paint/blossom
import ./paint/foliage
import ./paint/model { Model }
import ./paint/pegs { below_corner }
import ./paint/seal
import ./palette { Season }
import ./pea { Pea, depth_after }
import ./ridge { Ridge }
import ./tracing { is_finish_of }
import ./tray
import ./world { World }
import ./in_browser/tabs { draw_a_frame, small_quiet_window, touch }
import ./in_browser/twin { Visit, finished_visit, is_like, places_around, places_on }

with test_tabs

test "a browser with no GPU is told so" {
  expect open_tab("/").is_visible("This page needs WebGPU.")
}

test "the page opens on a red sun, pale paper and peas that are already landing" {
  set_time_limit(12m)
  var visit = Visit()
  visit.watch(1)
  sun = visit.color(visit.twin.sheet.sun)
  expect sun.r > sun.b + 60
  expect visit.lightness(vec2(800, 900)) > 220
  landed = visit.twin.sheet.hills[0].pour.landed
  expect landed > 500
  expect visit.tab.texts(css(".tally")) == ["Spring rain · {landed} landed, 0 in flower"]
}

test "a hill is as high as its heap" {
  set_time_limit(12m)
  var visit = Visit()
  visit.watch(7)
  hill = visit.twin.sheet.hills[0]
  for across in -3..=3 {
    x = hill.board.spout.x + F32(across) * hill.board.pitch
    ridge = hill.board.ground - Ridge(hill).height_at(x)
    expect visit.lightness(vec2(x, ridge + 10)) < visit.lightness(vec2(x, ridge - 10)) - 15
  }

  // Halfway between two slots, its edge is near the mean of their counts. The wet veil is nearly
  // as dark as the hill in places, but isn't as blue.
  for slot in 11..17 {
    x = hill.board.spout.x + (F32(slot) - 13.5) * hill.board.pitch
    peas = F32(hill.pour.heap[slot] + hill.pour.heap[slot + 1]) / 2
    edge = hill.board.ground - peas / 640 * hill.board.height()
    (above, below) = (visit.color(vec2(x, edge - 14)), visit.color(vec2(x, edge + 14)))
    expect below.b - below.r > above.b - above.r + 15
  }
}

test "a funnel of peas stands over its pegs, and the first pea is where its route says" {
  set_time_limit(12m)
  var visit = Visit()
  visit.touch(vec2(300, 400))
  visit.watch(1)
  expect visit.lightness(vec2(300, 365)) < 140

  visit.watch(1)
  hill = visit.twin.sheet.hills[1]
  expect visit.lightness(hill.board.place(-5, 24 + below_corner)) < 200
  expect visit.lightness(hill.board.place(-5.5, 24 + below_corner)) > 210

  depth = depth_after(hill.age)
  across = Pea.new(hill.pour.routes[0], 0).across(depth)
  expect visit.lightness(hill.board.place(across, depth)) < 160
  expect visit.lightness(hill.board.place(across, depth + 1)) > 190
}

test "the strokes make a veil over the hill, and none where no pea went" {
  set_time_limit(12m)
  var visit = Visit()
  visit.stop_composer()
  visit.touch(vec2(500, 500))
  visit.watch(1)
  board = visit.twin.sheet.hills[1].board
  (middle, edge) = (board.place(-0.25, 22), board.place(-13.25, 27))
  (middle_before, edge_before) = (visit.lightness(middle), visit.lightness(edge))
  visit.watch(14)
  expect visit.lightness(middle) < middle_before - 12
  expect visit.lightness(edge) >= edge_before
}

test "a vine climbs from where its pea landed, with a green leaf at each bounce, and flowers" {
  set_time_limit(12m)
  var visit = Visit()
  visit.watch(14)
  vine = visit.twin.sheet.vines[0]
  expect visit.lightness(vine.board.landing(vine.route)) < 150
  for row in 4..28 {
    mark = foliage.leaf(vine, row, visit.twin.sheet.season.palette())
    leaf = visit.color(mark.base + mark.span * 0.4)
    expect leaf.g > leaf.r and leaf.r < 190
    expect visit.lightness(vine.place(F32(row) + 0.5)) < 175
  }

  for mark in blossom.marks(vine, visit.twin.sheet.season.palette()) {
    if mark.shape != :blade { continue }
    petal = visit.color(mark.base + mark.span * 0.7 + mark.span.perpendicular() * mark.bend * 0.84)
    expect petal.r > petal.g + 50
  }
}

test "a click places a funnel, and a hill rises under it" {
  set_time_limit(12m)
  var visit = Visit()
  visit.stop_composer()
  visit.touch(vec2(300, 400))
  visit.watch(1)
  slope = vec2(300, visit.twin.sheet.hills[1].board.ground - 150)
  expect visit.lightness(vec2(300, 365)) < 140 and visit.lightness(slope) > 220
  visit.watch(13)
  expect visit.lightness(slope) < 150
}

test "touching a flower replays its fall, and tells its odds" {
  set_time_limit(48m)
  var visit = Visit()
  visit.watch(14)
  vine = copy visit.twin.sheet.vines[0]
  visit.touch(vine.crown)
  visit.watch(4)

  // The pea has struck thirteen pegs, and the stem is gilded only as far as that.
  pea = visit.color(vine.place(12.85) + vec2(1, 2))
  expect pea.g > pea.r + 50 and pea.g > pea.b + 80
  (gilded, plain) = (visit.color(vine.place(6.5)), visit.color(vine.place(20.5)))
  expect gilded.r > gilded.b + 150 and plain.r < 150
  expect visit.tab.texts(css(".bounces span")).size == 13

  visit.watch(5)
  expect vine.route.bits == 0b0000_0000_1001_0100_0000_0001_0001
  expect visit.tab.texts(css(".story h2, .story p")) == [
    "Stray rattle aster",
    "About one pea in 1,096 strays this far.",
    "23 left, 5 right",
    "R L L L R L L L L L L L L L R L R L L R L L L L L L L L",
  ]

  visit.watch(6)
  expect visit.tab.count(css(".story")) == 0
}

test "a pea that strays twelve slots to the right gets a great blossom, and its own odds" {
  set_time_limit(12m)
  var visit = Visit(seed: 2)
  visit.stop_composer()
  visit.watch(18)
  vine = copy visit.twin.sheet.vines[1]
  expect vine.route.bits == 0b1111_1111_1111_0111_1111_1111_1011

  // It has petals on every side, far beyond a plain blossom's radius of 30. They're mauve, as
  // nothing in the sky is, but their tips are as pale as the paper.
  for way in [vec2(1, 0), vec2(0, 1), vec2(-1, 0), vec2(0, -1)] {
    colors = List.filled_by(6, step => visit.color(vine.crown + way * F32(50 + step * 5)))
    expect colors.any(color => color.b > color.g)
  }

  visit.touch(vine.crown)
  visit.tab.set_gpu_drawing(false)
  wait(9s)
  expect visit.tab.has_text(css(".story h2"), "Preposterous")
  expect visit.tab.texts(css(".story p")) == [
    "About one pea in 329,773 strays this far.",
    "2 left, 26 right",
    "R R L R R R R R R R R R R R R L R R R R R R R R R R R R",
  ]
}

test "left alone, it paints a whole range, stamps it, and begins again on new paper" {
  set_time_limit(12m)
  var visit = Visit()
  visit.watch(150)
  expect visit.twin.seal == 1
  for hill in visit.twin.sheet.hills {
    x = hill.board.spout.x
    expect visit.lightness(vec2(x, hill.board.ground - Ridge(hill).height_at(x) + 30)) < 190
  }

  corner = seal.place(visit.twin.sheet.size) - vec2(17, 17)
  expect visit.color(corner).r > visit.color(corner).g + 100

  visit.watch(25)
  expect visit.twin.sheet.season == :summer and visit.lightness(corner) > 160
  bare = visit.color(vec2(800, 900))
  expect bare.r > 220 and bare.r > bare.b + 40
}

test "the tools stop the composer, hurry it, pour, replay and take a fresh sheet" {
  set_time_limit(12m)
  tab = Visit().tab
  expect tab.texts(css(".hint")) == ["Touch the paper to place a funnel, or drag to size its hill."]
  expect tab.is_disabled("Replay a fall, the luckiest first")
  tab.click("Paint by itself")
  tab.press("h")
  tab.click("Sound")
  expect tab.attribute("Sound", "aria-pressed") == "true"
  wait(8s)
  expect tab.texts(css(".title p")) == [
    "Touch a flower to replay its fall, or the paper to pour.",
    "Spring rain · 2,000 landed, 2 in flower",
  ]

  tab.click("Replay a fall, the luckiest first")
  wait(1s)
  expect tab.is_visible("Stray rattle aster")
  tab.press("escape")
  tab.click("Ink 2")
  wait(2s)
  expect not tab.is_visible("Stray rattle aster")
    and tab.attribute("Ink 2", "aria-pressed") == "true"

  tab.click("Pour a hill")
  wait(4s)
  expect tab.has_text(css(".tally"), "· 4,000 landed")
  tab.click("Fresh sheet")
  wait(500ms)
  tab.click("Clear it")
  wait(5s)
  expect tab.texts(css(".tally")) == ["Blue and green · 0 landed, 0 in flower"]

  for _ in 0..24 { tab.press("p") }
  wait(500ms)
  expect tab.texts(css(".hint")) == ["This sheet is full. Take a fresh one to pour more."]
}

test "the picture comes back as it was after the GPU is lost" {
  set_time_limit(12m)
  var visit = Visit()
  visit.stop_composer()
  visit.watch(25)
  board = visit.twin.sheet.hills[0].board
  places = [board.place(0.25, 24), board.place(0, 36), visit.twin.sheet.vines[0].crown]
  before = places.map(at => visit.lightness(at))
  visit.tab.lose_gpu(1s)
  visit.watch(5)
  for number, at in places { expect (visit.lightness(at) - before[number]).abs() <= 6 }
}

test "a faint funnel follows the pointer, and fades if it's left alone" {
  set_time_limit(12m)
  var visit = Visit()
  visit.stop_composer()
  visit.tab.point_at(css("canvas"), 200.0, 400.0)
  visit.watch(1)
  expect visit.lightness(vec2(200, 365)) < 180
  visit.watch(3)
  expect visit.lightness(vec2(200, 365)) > 210
}

test "geese cross the sky, and petals fall in spring" {
  set_time_limit(12m)
  var visit = Visit()
  visit.watch(1)
  wing = air.geese(visit.twin.sheet)[0]
  expect visit.lightness(wing.base + wing.span / 2 + wing.span.perpendicular() * wing.bend) < 160

  petal =
    air.drifters(visit.twin.sheet).max_by(mark => mark.radius) else panic("there are no petals")
  color = visit.color(petal.base + petal.span / 2)
  expect color.r > color.g + 30
}

test "leaves fall in autumn, fireflies glow at night, and it snows in winter" {
  set_time_limit(12m)
  var visit = Visit()
  visit.stop_composer()
  for season in Season.all[1..] {
    visit.tab.click("Fresh sheet")
    visit.twin.clear()
    visit.watch(6)
    expect visit.tab.has_text(css(".tally"), season.title)
    if season == :summer { continue }

    // Snow shows best against the top of the sky.
    drifters = air.drifters(visit.twin.sheet).filter(mark => {
      100 < mark.base.x < 1500 and (season != :winter or mark.base.y < 150)
    })

    mark = drifters.max_by(mark => mark.radius) else panic("nothing is in the air")
    middle = mark.base + mark.span / 2
    contrast = visit.lightness(middle) - visit.lightness(middle + vec2(20, 0))
    expect if season == :autumn { contrast < -20 } else { contrast > 20 }
  }
}

test "on a phone, a finger pours, a second finger is ignored, and the picture can be saved" {
  set_time_limit(12m)
  tab = Visit().tab
  tab.resize(390, 800)
  tab.tap("Paint by itself")
  tab.finger_down(css("canvas"), 100.0, 600.0)
  tab.finger_down(css("canvas"), 300.0, 620.0, finger: 2)
  tab.finger_up(finger: 2)
  tab.finger_up()
  wait(15s)
  expect tab.has_text(css(".tally"), "· 4,000 landed")
  expect tab.bounding_box(css(".tray")).height < 60.0
  expect tab.bounding_box(css(".tray")).y >= 800.0 - 53.0

  tab.set_gpu_drawing(true)
  tab.tap("Save the picture")
  expect becomes_true(5s, () => tab.downloads().size == 1)

  // A blank picture would compress to almost nothing.
  file = tab.downloads()[0]
  expect file.name == "where-the-odd-peas-land.png" and file.body.size > 50_000
}

test "a vine has a floret beside its stem, and a stalk up to its blossom" {
  set_time_limit(12m)
  var visit = Visit()
  visit.watch(14)
  vine = visit.twin.sheet.vines[0]
  heart = visit.color(vine.florets()[0].center)
  expect heart.r > heart.b + 90
  stalk = blossom.stalk(visit.twin.sheet.vines[1], visit.twin.sheet.season.palette())
  expect visit.color(stalk[4].base).r < 150
}

test "a new hill covers the one behind it, in the ink that was chosen" {
  set_time_limit(12m)
  var visit = Visit()
  visit.stop_composer()
  visit.tab.click("Ink 5")
  blue = copy visit.twin.sheet.hills[0].board
  visit.touch(blue.spout - vec2(0, 80))
  visit.watch(14)
  overlap = visit.color(blue.place(0, 33))
  expect overlap.g > overlap.b + 5 and overlap.g > overlap.r + 10
}

test "mist rises over a cleared picture, and the next sheet has none of its rain" {
  set_time_limit(12m)
  var visit = Visit()
  visit.watch(7)
  peak = visit.twin.sheet.hills[0].board.place(0, 33)
  expect visit.lightness(peak) < 190
  visit.tab.click("Fresh sheet")
  visit.twin.clear()
  visit.watch(2)
  expect visit.tab.has_text(css(".tally"), "Spring rain")
  expect visit.lightness(peak) > 205

  visit.watch(3)
  board = visit.twin.sheet.hills[0].board
  expect visit.color(board.place(0, 42)).r > 230
}

fn hold(tab: BrowserTab, key: Str, repeats: Int) {
  tab.key_down(key)
  for _ in 0..repeats { tab.key_repeat(key) }
  tab.key_up(key)
  wait(1s)
}

test "holding P down doesn't fill the sheet" {
  set_time_limit(12m)
  tab = small_quiet_window()
  hold(tab, "p", 30)
  expect tab.is_enabled("Pour a hill")
}

test "a key that's held acts once, as a shortcut or on a button" {
  set_time_limit(12m)
  tab = small_quiet_window()
  hold(tab, "p", 3)
  tab.focus("Pour a hill")
  hold(tab, "enter", 3)
  wait(20s)
  expect tab.has_text(css(".tally"), "· 6,000 landed")

  for (key, tool) in [("h", "Hurry"), ("m", "Sound"), ("a", "Paint by itself")] {
    hold(tab, key, 3)
    expect tab.attribute(tool, "aria-pressed") == "true"
    tab.focus(tool)
    hold(tab, "enter", 3)
    expect tab.attribute(tool, "aria-pressed") == "false"
  }
}

// Whether there's a funnel of ink over this spout, on bare sky.
fn shows_funnel(tab: BrowserTab, x: F64, y: F64) -> Bool {
  draw_a_frame(tab)
  tab.color_at(css("canvas"), x, y - 14.0).r < 190
}

test "a finger that's lifted while the GPU is away leaves no funnel hanging" {
  set_time_limit(12m)
  tab = small_quiet_window()
  tab.finger_down(css("canvas"), 80.0, 160.0)
  expect shows_funnel(tab, 80.0, 160.0)
  tab.lose_gpu(1s)
  wait(500ms)
  tab.finger_up()
  wait(8s)
  expect not shows_funnel(tab, 80.0, 160.0)
}

test "however a press ends while the GPU is away, it's over, and the next one pours" {
  set_time_limit(12m)
  tab = small_quiet_window()
  for ending in ["lift", "cancel", "click"] {
    for is_seen_first in [true, false] {
      if ending == "click" {
        tab.point_at(css("canvas"), 80.0, 160.0)
        tab.pointer_down()
      } else {
        tab.finger_down(css("canvas"), 80.0, 160.0)
      }

      if is_seen_first { wait(500ms) }
      tab.lose_gpu(1s)
      wait(500ms)
      match ending {
        "lift" => tab.finger_up()
        "cancel" => tab.cancel_touch()
        else => tab.pointer_up()
      }

      wait(8s)
      expect not shows_funnel(tab, 80.0, 160.0)
    }
  }

  tab.pointer_down()
  tab.pointer_up()
  wait(15s)
  expect tab.has_text(css(".tally"), "· 4,000 landed")
}

// The keys aim from (320, 160) in this window, in steps of 16 across and 10 down.
test "a funnel can be placed with the keyboard alone" {
  set_time_limit(12m)
  tab = small_quiet_window()
  hold(tab, "left", 14)
  tab.press("enter")
  wait(1s)
  expect shows_funnel(tab, 80.0, 160.0)
  wait(15s)
  expect tab.has_text(css(".tally"), "· 4,000 landed")
}

// Once its hills have dried, whether the picture is blue at each of a grid of places.
fn survey(tab: BrowserTab) -> List<Bool> {
  wait(25s)
  tab.set_gpu_drawing(true)
  wait(500ms)
  List.filled_by(15, place => {
    color = tab.color_at(css("canvas"), F64(place % 5 * 50 + 60), F64(place / 5 * 50 + 200))
    color.b > color.r
  })
}

test "the keyboard can call off a drag, size a hill and touch a flower, just as a mouse does" {
  set_time_limit(12m)
  by_mouse = small_quiet_window()
  by_mouse.point_at(css("canvas"), 160.0, 60.0)
  by_mouse.pointer_down()
  by_mouse.point_at(css("canvas"), 352.0, 360.0)
  by_mouse.pointer_up()
  wanted = survey(by_mouse)
  by_mouse.close()
  expect wanted.count(is_blue => is_blue) >= 3

  tab = small_quiet_window()
  for (key, times) in [
    ("shift+left", 5),
    ("escape", 1),
    ("shift+left", 5),
    ("tab", 1),
    ("up", 10),
    ("shift+right", 12),
    ("shift+down", 30),
    ("enter", 1),
  ] {
    for _ in 0..times { tab.press(key) }
  }

  expect survey(tab) == wanted and tab.has_text(css(".tally"), "· 4,000 landed")

  // The first hill's first blossom is near (400, 70).
  tab.set_gpu_drawing(false)
  hold(tab, "up", 28)
  hold(tab, "right", 2)
  tab.press("space")
  wait(1s)
  expect tab.is_visible("Stray rattle aster")
}

test "an address paints the same picture again only if it has a seed" {
  set_time_limit(12m)
  tab = small_quiet_window()

  // Peas land at the same pace for any seed, so their count marks the same moment in each visit.
  var world = World.opening(0, 1.6)
  world.advance(3)
  moment = "· {world.sheet.hills[0].pour.landed.with_commas()} landed"

  for (address, is_repeated) in [("/?seed=-3", true), ("/", false), ("/?seed=pea", false)] {
    var skies = List<List<TestColor>>()
    for _ in 0..2 {
      tab.visit(address)
      tab.set_gpu_drawing(false)
      expect becomes_true(10s, () => tab.has_text(css(".tally"), moment))
      tab.set_gpu_drawing(true)
      wait(500ms)
      skies.push(
        List.filled_by(5, step => tab.color_at(css("canvas"), F64(step * 100 + 120), 90.0))
      )
    }

    expect (skies[0] == skies[1]) == is_repeated
  }
}

test "a slip onto Fresh sheet doesn't wipe the viewer's picture" {
  set_time_limit(12m)
  tab = small_quiet_window()
  tab.press("p")
  tab.click("Fresh sheet")
  wait(20s)
  expect tab.has_text(css(".tally"), "Spring rain · 4,000 landed")
}

test "no key or tool clears the viewer's picture, even if it's pressed twice" {
  set_time_limit(12m)
  tab = small_quiet_window()
  touch(tab, 80.0, 160.0)
  for key in tray.commands.map(command => command.keys) + ["enter", "space"] {
    for _ in 0..2 {
      tab.press(key)
      wait(500ms)
    }
  }

  for tool in tab.bounding_boxes(css(".tray button")) {
    for _ in 0..2 {
      touch(tab, tool.x + tool.width / 2.0, tool.y + tool.height / 2.0)
      wait(500ms)
    }
  }

  // A replay's caption hides the tally.
  tab.press("escape")
  wait(5s)
  expect tab.has_text(css(".tally"), "Spring rain")
}

const question = "Clear your picture?"

fn ask(tab: BrowserTab) {
  tab.press("n")
  wait(500ms)
  expect tab.is_visible(question) and tab.is_focused("Keep it")
}

test "a sheet with none of the viewer's hills is cleared with no question" {
  set_time_limit(12m)
  tab = Visit().tab
  wait(4500ms)
  tab.press("n")
  for _ in 0..10 {
    wait(500ms)
    expect not tab.is_visible(question)
  }

  expect tab.has_text(css(".tally"), "Blue and green")
}

test "the question waits while the painting goes on, and only Clear it clears" {
  set_time_limit(12m)
  tab = Visit().tab
  tab.press("p")
  tab.press("n")
  ask(tab)
  tab.press("n")
  wait(20s)
  expect tab.is_visible(question) and tab.has_text(css(".tally"), "Spring rain · 6,")

  tab.press("enter")
  wait(5s)
  expect not tab.is_visible(question) and tab.has_text(css(".tally"), "Spring rain")

  ask(tab)
  tab.click("Clear it")
  wait(500ms)
  tab.press("n")
  wait(4500ms)
  expect not tab.is_visible(question) and tab.has_text(css(".tally"), "Blue and green")

  tab.press("n")
  wait(5s)
  expect not tab.is_visible(question) and tab.has_text(css(".tally"), "Persimmon dusk")
}

test "a touch on the paper or Escape closes the question, and does nothing else" {
  set_time_limit(12m)
  tab = Visit().tab
  tab.click("Paint by itself")
  tab.press("p")
  for is_touched in [true, false] {
    tab.click("Fresh sheet")
    wait(500ms)
    expect tab.is_visible(question)
    if is_touched { touch(tab, 300.0, 700.0) } else { tab.press("escape") }
    wait(500ms)
    expect not tab.is_visible(question) and tab.is_focused("Fresh sheet")
  }

  wait(20s)
  expect tab.has_text(css(".tally"), "Spring rain · 4,000 landed")

  // Either one would have ended a replay.
  tab.press("r")
  for is_touched in [true, false] {
    ask(tab)
    if is_touched { touch(tab, 300.0, 700.0) } else { tab.press("escape") }
    wait(2s)
    expect not tab.is_visible(question) and tab.count(css(".story")) == 1
  }
}

test "the question outlasts a held Enter, a finger that was down already, and a lost GPU" {
  set_time_limit(12m)
  tab = small_quiet_window()
  tab.press("p")
  tab.finger_down(css("canvas"), 80.0, 160.0)
  tab.focus("Fresh sheet")
  tab.key_down("enter")
  wait(500ms)
  tab.key_repeat("enter")
  tab.key_up("enter")
  tab.finger_up()
  wait(500ms)
  expect tab.is_visible(question)

  tab.lose_gpu(1s)
  wait(6s)
  expect tab.is_visible(question) and tab.is_focused("Keep it")
  tab.tap("Keep it")
  wait(500ms)

  // The first finger poured nothing, and has made way for another.
  tab.finger_down(css("canvas"), 80.0, 160.0, finger: 2)
  tab.finger_up(finger: 2)
  wait(15s)
  expect tab.has_text(css(".tally"), "Spring rain · 6,000 landed")
}

test "the question fits a phone, whichever way it's held" {
  set_time_limit(12m)
  tab = small_quiet_window()
  tab.press("p")
  ask(tab)
  for (width, height) in [(320, 568), (568, 320)] {
    tab.resize(width, height)
    box = tab.bounding_box(css("dialog"))
    expect box.x >= 0.0 and box.x + box.width <= F64(width)
    expect box.y >= 0.0 and box.y + box.height <= F64(height) - 53.0
    expect not tab.overflows_horizontally(css("dialog"))
    expect tab.bounding_boxes(css("dialog button")).all(button => button.height >= 40.0)
  }
}

// A small window, at the same moment in each visit.
fn timed_visit() -> Visit {
  var visit = Visit()
  while visit.twin.sheet.age < 9.5 {
    wait(500ms)
    visit.twin.advance(0.5)
  }

  visit.shrink_window()
  visit
}

fn save(tab: BrowserTab) -> List<u8> {
  earlier = tab.downloads().size
  tab.press("s")
  expect becomes_true(5s, () => tab.downloads().size > earlier)

  // A blank picture would compress to almost nothing.
  file = tab.downloads()[earlier].body
  expect file.size > 50_000
  file
}

fn saved_picture(is_asking: Bool) -> List<u8> {
  var visit = timed_visit()
  visit.tab.press("p")
  if is_asking { visit.tab.press("n") }
  visit.watch(1)
  file = save(visit.tab)
  expect visit.tab.is_visible(question) == is_asking
  visit.tab.close()
  file
}

test "the question isn't in a saved picture" {
  set_time_limit(12m)
  expect saved_picture(true) == saved_picture(false)
}

// Saves the picture so many seconds after a pour, and a second after the viewer has `pointed`.
fn saved_after(seconds: Int, pointed: fn(BrowserTab)) -> (BrowserTab, List<u8>) {
  var visit = timed_visit()
  for key in ["a", "p"] { visit.tab.press(key) }
  wait(1s * seconds)
  pointed(visit.tab)
  visit.watch(1)
  (visit.tab, save(visit.tab))
}

fn hover(tab: BrowserTab) { tab.point_at(css("canvas"), 110.0, 150.0) }

fn begin_drag(tab: BrowserTab) {
  hover(tab)
  tab.pointer_down()
  tab.point_at(css("canvas"), 200.0, 300.0)
}

test "a saved picture has no funnel or pegs at the pointer, and a drag that's under way still pours" {
  set_time_limit(24m)
  (untouched, wanted) = saved_after(40, _ => {})
  untouched.close()
  (hovered, while_hovering) = saved_after(40, hover)
  hovered.close()
  expect while_hovering == wanted

  (tab, while_dragging) = saved_after(40, begin_drag)
  expect while_dragging == wanted
  tab.set_gpu_drawing(false)
  tab.pointer_up()
  wait(15s)
  expect tab.has_text(css(".tally"), "· 6,000 landed")
}

type Pointing = mouse | mouse_button | mouse_drag | finger | ring | ring_drag

fn point(tab: BrowserTab, way: Pointing) {
  match way {
    :mouse => hover(tab)
    :mouse_button => {
      hover(tab)
      tab.pointer_down()
    }
    :mouse_drag => begin_drag(tab)
    :finger => tab.finger_down(css("canvas"), 110.0, 150.0)
    :ring => for _ in 0..13 { tab.press("left") }
    :ring_drag => for key in List.filled(13, "left") + ["shift+down"] { tab.press(key) }
  }
}

test "however the viewer points as a hill pours, the preview stays on the easel and out of the file" {
  set_time_limit(24m)
  (untouched, wanted) = saved_after(1, _ => {})
  untouched.close()
  for way in Pointing.all {
    (tab, file) = saved_after(1, pointed => point(pointed, way))
    expect file == wanted

    // This is the frame in which it was saved.
    expect tab.color_at(css("canvas"), 111.0, 141.0).r < 190
    tab.close()
  }
}

test "every vine of a range is painted along its route, and a late hill can stand behind" {
  set_time_limit(48m)
  var visit = finished_visit()
  visit.watch(1)
  expect visit.tab.texts(css(".tally")) == ["Spring rain · 22,000 landed, 20 in flower"]
  visit.expect_whole_picture()

  // Nothing is nearer than the last hill's Wayward vine.
  wayward = copy visit.twin.sheet.vines[17]
  expect visit.lightness(vec2(928, 970)) < 100
  for row in 14..28 { expect visit.lightness(wayward.place(F32(row) + 0.5)) < 130 }

  teal_peak = [vec2(815, 595), vec2(790, 620), vec2(850, 615)]
  before = teal_peak.map(at => visit.color(at))
  visit.drag(vec2(820, 400), vec2(1100, 700))
  visit.watch(30)
  expect visit.twin.sheet.hills[11].board.ground.is_near(700, 1)
  for number, at in teal_peak {
    expect before[number].g > before[number].r + 30 and is_like(visit.color(at), before[number], 8)
  }

  visit.expect_to_show(Model(visit.twin.sheet), visit.twin.sheet.hills.flat_map(places_around))
}

test "a full sheet that's poured in no order is painted from back to front, with every vine" {
  set_time_limit(48m)
  var visit = Visit(seed: 2)
  visit.stop_composer()
  for number in 1..24 {
    from = vec2(F32(number * 370 % 1100 + 200), F32(number * 53 % 250 + 180))
    visit.drag(from, vec2(from.x + 180, F32(number * 7 % 24 * 10 + 690)))
  }

  visit.toggle_hurry()
  visit.shrink_window()
  visit.watch(8)
  expect visit.twin.sheet.is_full() and visit.twin.sheet.is_still()
  expect visit.twin.sheet.vines.any(vine => vine.hill == 23)
  visit.expect_whole_picture()
}

test "each replay shows that flower's own plant and hill, and fades the rest" {
  set_time_limit(48m)
  var visit = finished_visit()
  visit.shrink_window()
  (model, palette) = (Model(visit.twin.sheet), visit.twin.sheet.season.palette())
  (first_hill, first_vine) = (copy visit.twin.sheet.hills[0], copy visit.twin.sheet.vines[0])
  for _ in 0..20 {
    visit.replay_next()
    visit.watch(1)
    (vine, sheet) = (visit.replayed(), visit.twin.sheet)
    others = [first_vine.crown, first_hill.board.place(0, 33), sheet.vines[17].crown]
    own = places_on(vine, palette) + places_around(sheet.hills[vine.hill])

    // The pea is still waiting at the spout.
    places = (own + others).filter(at => (at - vine.board.spout).length() > 9)
    visit.expect_to_show(model, places)
  }
}

test "a replay gilds its own vine, and brings a landing from beyond the edge into view" {
  set_time_limit(48m)
  var visit = finished_visit()
  visit.touch(vec2(316, 165))
  visit.watch(11)
  landing = visit.replayed().board.landing(visit.replayed().route)
  pixel = (landing - visit.twin.gaze.view.top_left) / visit.twin.gaze.view.size * visit.window
  expect landing.x.is_near(-135, 1) and 20 < pixel.x < 1580
  expect F64(pixel.y) < visit.tab.bounding_box(css(".tray")).y - 20.0
  pea = visit.color(landing + vec2(1, 2))
  expect pea.g > pea.r + 50 and pea.g > pea.b + 80

  // R goes on from that flower, and round to the luckiest.
  while visit.replayed().route.bits != 67_174_784 { visit.replay_next() }
  visit.watch(11)
  expect visit.tab.texts(css(".story h2, .story .tally"))
    == ["Wayward zigzag lily", "24 left, 4 right"]
  (lily, hills) = (visit.replayed(), visit.twin.sheet.hills)
  for row in 0..28 {
    gilded = visit.color(lily.place(F32(row) + 0.5))
    mark = foliage.leaf(lily, row, visit.twin.sheet.season.palette())
    leaf = visit.color(mark.base + mark.span * 0.5)
    expect gilded.r > gilded.b + 150 and leaf.g > leaf.r and leaf.r < 190
  }

  expect visit.color(lily.crown + vec2(15, 0)).r > visit.color(lily.crown + vec2(15, 0)).b + 80
  expect lily.hill == 3 and visit.lightness(hills[3].board.place(0, 30)) < 150
  expect visit.lightness(hills[0].board.place(0, 28)) > 200
  expect visit.lightness(visit.twin.sheet.vines[0].place(14.5)) > 190
}

test "an orange blossom stands out from the sun" {
  set_time_limit(48m)
  var visit = finished_visit()
  visit.watch(1)
  (sheet, palette) = (visit.twin.sheet, visit.twin.sheet.season.palette())
  vine = sheet.vines.min_by(vine => (vine.crown - vec2(1100, 190)).length()) else panic("it has 20")
  petals = blossom.marks(vine, palette).filter(mark => {
    mark.shape == :blade and (mark.base + mark.span * 1.15 - sheet.sun).length() < 80
  })

  expect petals.size >= 4
  for petal in petals {
    expect visit.lightness(petal.base + petal.span * 1.08)
      > visit.lightness(petal.base + petal.span * 0.75) + 45
  }

  // The rest of the sun is as red as ever.
  expect visit.lightness(sheet.sun + vec2(10, -40)) < 180
}

// ## The album's pictures

test "after a reload, a page has every hill, vine and blossom where it was, on a phone too" {
  set_time_limit(48m)
  var visit = finished_visit()
  visit.tab.press("p")
  visit.twin.pour_somewhere()
  wait(30s)
  for _ in 0..60 { visit.twin.advance(0.5) }
  view = copy visit.twin.gaze.view

  visit.reopen()
  visit.watch(1)
  expect visit.tab.is_visible("1 of 1") and visit.tab.has_text(css(".caption"), "Your picture")
  expect visit.tab.texts(css(".tally")) == ["Spring rain · 24,000 landed, 24 in flower"]
  expect visit.twin.gaze.view == view
  visit.expect_whole_picture()
  corner = visit.color(seal.place(visit.twin.sheet.size) - vec2(17, 17))
  expect corner.r > corner.g + 100

  visit.resize(390, 800)
  visit.watch(1)
  visit.expect_whole_picture()
  visit.tab.set_gpu_drawing(false)
  for vine in visit.twin.sheet.vines {
    pixel = visit.pixel_of(vine.crown)
    visit.tab.finger_down(css("canvas"), F64(pixel.x), F64(pixel.y))
    visit.tab.finger_up()
    wait(4500ms)
    bounces = visit.tab.texts(css(".bounces span"))
    expect bounces.size > 12
    for row, way in bounces { expect (way == "R") == vine.route.goes_right(row) }
    visit.tab.press("escape")
    wait(3s)
  }
}

test "a sheet that was widened is shown whole, in the narrow window that it began in" {
  set_time_limit(12m)
  var visit = Visit(width: 800)
  visit.stop_composer()
  visit.resize(1600, 1000)
  wait(500ms)
  visit.twin.advance(0.5)
  visit.touch(vec2(100, 400))
  visit.watch(30)
  visit.resize(800, 1000)

  visit.reopen()
  visit.watch(1)
  sheet = visit.twin.sheet
  expect visit.tab.texts(css(".tally")) == ["Spring rain · 4,000 landed, 4 in flower"]
  expect sheet.hills[1].board.spout.x < 0
  for place in sheet.hills.map(hill => hill.board.spout) + sheet.vines.map(vine => vine.crown) {
    expect 10 < visit.pixel_of(place).x < 790 and 10 < visit.pixel_of(place).y < 940
  }

  visit.expect_whole_picture()
}

// ## Taking back

test "a hill that's taken back as it pours leaves no funnel, pegs, peas or rain" {
  set_time_limit(24m)
  var visit = Visit()
  visit.stop_composer()
  visit.watch(30)
  visit.tab.click("Ink 2")
  visit.touch(vec2(400, 300))
  visit.watch(6)
  hill = copy visit.twin.sheet.hills[1]
  expect visit.lightness(vec2(400, 280)) < 160 and visit.lightness(hill.board.place(0.25, 22)) < 210
  expect visit.tab.attribute("Ink 3", "aria-pressed") == "true"

  visit.take_back()
  visit.watch(1)
  expect visit.tab.attribute("Ink 2", "aria-pressed") == "true"
  pegs = List.filled_by(14, row => hill.board.place(0, F32(row * 2) + below_corner))
  rain = List.filled_by(28, row => hill.board.place(0.25, F32(row)))

  // The pointer's own faint funnel takes three seconds to fade, and has.
  visit.expect_to_show(
    Model(visit.twin.sheet),
    places_around(hill) + pegs + rain + [vec2(400, 280)],
  )
  visit.tab.set_gpu_drawing(false)
  wait(30s)
  expect visit.tab.texts(css(".tally")) == ["Spring rain · 2,000 landed, 2 in flower"]
}

test "taking a hill back from a sealed range leaves it as it was, and its page too" {
  set_time_limit(48m)
  var visit = finished_visit()
  visit.shrink_window()
  visit.tab.press("a")
  visit.twin.paints_by_itself = true
  range = copy visit.twin.sheet
  visit.tab.press("p")
  visit.twin.pour_somewhere()
  visit.watch(30)
  expect visit.tab.texts(css(".tally")) == ["Spring rain · 24,000 landed, 24 in flower"]
  slip = copy visit.twin.sheet
  gone = places_around(slip.hills[11])
    + slip.vines[20..].flat_map(vine => places_on(vine, slip.season.palette()))

  visit.take_back()
  visit.watch(1)
  expect visit.tab.texts(css(".tally")) == ["Spring rain · 22,000 landed, 20 in flower"]
  expect is_finish_of(visit.twin.sheet, range) and visit.twin.sheet.vines.size == 20
  visit.expect_whole_picture()
  visit.expect_to_show(Model(visit.twin.sheet), gone)
  corner = visit.color(seal.place(visit.twin.sheet.size) - vec2(17, 17))
  expect corner.r > corner.g + 100

  visit.reopen()
  wait(500ms)
  expect visit.tab.is_visible("1 of 1") and visit.tab.has_text(css(".caption"), "Your picture")
  expect visit.tab.texts(css(".tally")) == ["Spring rain · 22,000 landed, 20 in flower"]
}

test "the hills that came after one that's taken back keep their own rain and flowers" {
  set_time_limit(24m)
  var visit = Visit()
  visit.shrink_window()
  visit.tab.press("p")
  visit.twin.pour_somewhere()
  visit.watch(25)
  visit.stop_composer()
  visit.watch(30)
  slip = copy visit.twin.sheet.hills[1]
  visit.take_back()
  visit.watch(1)
  expect visit.twin.sheet.batches == [0, 2, 3]
  visit.expect_whole_picture()
  visit.expect_to_show(Model(visit.twin.sheet), places_around(slip))

  visit.reopen()
  visit.watch(1)
  visit.expect_whole_picture()
}
