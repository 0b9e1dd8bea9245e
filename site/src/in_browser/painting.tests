// What's painted on the paper, as the GPU draws it.
import shading { vec2 }
import test_tabs { css, wait }
import ../paint/air
import ../paint/blossom
import ../paint/foliage
import ../paint/model { Model }
import ../paint/pegs { below_corner }
import ../paint/seal
import ../palette { Season }
import ../pea { Pea, depth_after }
import ../ridge { Ridge }
import ./twin { Visit, finished_visit, is_like, places_around }

with test_tabs

test "a hill is as high as its heap" {
  set_time_limit(12m)
  var visit = Visit()
  visit.watch(7)
  hill = visit.twin.sheet.hills[0]
  for across in -3..=3 {
    x = hill.board.spout.x + F32(across) * hill.board.pitch
    ridge = hill.board.ground - Ridge(hill).height_at(x)
    expect visit.lightness(vec2(x, ridge + 10)) < visit.lightness(vec2(x, ridge - 10)) - 15
  }

  // Halfway between two slots, its edge is near the mean of their counts. The wet veil is nearly
  // as dark as the hill in places, but isn't as blue.
  for slot in 11..17 {
    x = hill.board.spout.x + (F32(slot) - 13.5) * hill.board.pitch
    peas = F32(hill.pour.heap[slot] + hill.pour.heap[slot + 1]) / 2
    edge = hill.board.ground - peas / 640 * hill.board.height()
    (above, below) = (visit.color(vec2(x, edge - 14)), visit.color(vec2(x, edge + 14)))
    expect below.b - below.r > above.b - above.r + 15
  }
}

test "a funnel of peas stands over its pegs, and the first pea is where its route says" {
  set_time_limit(12m)
  var visit = Visit()
  visit.touch(vec2(300, 400))
  visit.watch(1)
  expect visit.lightness(vec2(300, 365)) < 140

  visit.watch(1)
  hill = visit.twin.sheet.hills[1]
  expect visit.lightness(hill.board.place(-5, 24 + below_corner)) < 200
  expect visit.lightness(hill.board.place(-5.5, 24 + below_corner)) > 210

  depth = depth_after(hill.age)
  across = Pea.new(hill.pour.routes[0], 0).across(depth)
  expect visit.lightness(hill.board.place(across, depth)) < 160
  expect visit.lightness(hill.board.place(across, depth + 1)) > 190
}

test "the strokes make a veil over the hill, and none where no pea went" {
  set_time_limit(12m)
  var visit = Visit()
  visit.stop_composer()
  visit.touch(vec2(500, 500))
  visit.watch(1)
  board = visit.twin.sheet.hills[1].board
  (middle, edge) = (board.place(-0.25, 22), board.place(-13.25, 27))
  (middle_before, edge_before) = (visit.lightness(middle), visit.lightness(edge))
  visit.watch(14)
  expect visit.lightness(middle) < middle_before - 12
  expect visit.lightness(edge) >= edge_before
}

test "a vine climbs from where its pea landed, with a green leaf at each bounce, and flowers" {
  set_time_limit(12m)
  var visit = Visit()
  visit.watch(14)
  vine = visit.twin.sheet.vines[0]
  expect visit.lightness(vine.board.landing(vine.route)) < 150
  for row in 4..28 {
    mark = foliage.leaf(vine, row, visit.twin.sheet.season.palette())
    leaf = visit.color(mark.base + mark.span * 0.4)
    expect leaf.g > leaf.r and leaf.r < 190
    expect visit.lightness(vine.place(F32(row) + 0.5)) < 175
  }

  for mark in blossom.marks(vine, visit.twin.sheet.season.palette()) {
    if mark.shape != :blade { continue }
    petal = visit.color(mark.base + mark.span * 0.7 + mark.span.perpendicular() * mark.bend * 0.84)
    expect petal.r > petal.g + 50
  }
}

test "a vine has a floret beside its stem, and a stalk up to its blossom" {
  set_time_limit(12m)
  var visit = Visit()
  visit.watch(14)
  vine = visit.twin.sheet.vines[0]
  heart = visit.color(vine.florets()[0].center)
  expect heart.r > heart.b + 90
  stalk = blossom.stalk(visit.twin.sheet.vines[1], visit.twin.sheet.season.palette())
  expect visit.color(stalk[4].base).r < 150
}

test "a pea that strays twelve slots to the right gets a great blossom, and its own odds" {
  set_time_limit(12m)
  var visit = Visit(seed: 2)
  visit.stop_composer()
  visit.watch(18)
  vine = copy visit.twin.sheet.vines[1]
  expect vine.route.bits == 0b1111_1111_1111_0111_1111_1111_1011

  // It has petals on every side, far beyond a plain blossom's radius of 30. They're mauve, as
  // nothing in the sky is, but their tips are as pale as the paper.
  for way in [vec2(1, 0), vec2(0, 1), vec2(-1, 0), vec2(0, -1)] {
    colors = List.filled_by(6, step => visit.color(vine.crown + way * F32(50 + step * 5)))
    expect colors.any(color => color.b > color.g)
  }

  visit.touch(vine.crown)
  visit.tab.set_gpu_drawing(false)
  wait(9s)
  expect visit.tab.has_text(css(".story h2"), "Preposterous")
  expect visit.tab.texts(css(".story p")) == [
    "About one pea in 329,773 strays this far.",
    "2 left, 26 right",
    "R R L R R R R R R R R R R R R L R R R R R R R R R R R R",
  ]
}

test "a new hill covers the one behind it, in the ink that was chosen" {
  set_time_limit(12m)
  var visit = Visit()
  visit.stop_composer()
  visit.tab.click("Ink 5")
  blue = copy visit.twin.sheet.hills[0].board
  visit.touch(blue.spout - vec2(0, 80))
  visit.watch(14)
  overlap = visit.color(blue.place(0, 33))
  expect overlap.g > overlap.b + 5 and overlap.g > overlap.r + 10
}

test "mist rises over a cleared picture, and the next sheet has none of its rain" {
  set_time_limit(12m)
  var visit = Visit()
  visit.watch(7)
  peak = visit.twin.sheet.hills[0].board.place(0, 33)
  expect visit.lightness(peak) < 190
  visit.tab.click("Fresh sheet")
  visit.twin.clear()
  visit.watch(2)
  expect visit.tab.has_text(css(".tally"), "Spring rain")
  expect visit.lightness(peak) > 205

  visit.watch(3)
  board = visit.twin.sheet.hills[0].board
  expect visit.color(board.place(0, 42)).r > 230
}

// ## The weather

test "geese cross the sky, and petals fall in spring" {
  set_time_limit(12m)
  var visit = Visit()
  visit.watch(1)
  wing = air.geese(visit.twin.sheet)[0]
  expect visit.lightness(wing.base + wing.span / 2 + wing.span.perpendicular() * wing.bend) < 160

  petal =
    air.drifters(visit.twin.sheet).max_by(mark => mark.radius) else panic("there are no petals")
  color = visit.color(petal.base + petal.span / 2)
  expect color.r > color.g + 30
}

test "leaves fall in autumn, fireflies glow at night, and it snows in winter" {
  set_time_limit(12m)
  var visit = Visit()
  visit.stop_composer()
  for season in Season.all[1..] {
    visit.tab.click("Fresh sheet")
    visit.twin.clear()
    visit.watch(6)
    expect visit.tab.has_text(css(".tally"), season.title)
    if season == :summer { continue }

    // Snow shows best against the top of the sky.
    drifters = air.drifters(visit.twin.sheet).filter(mark => {
      100 < mark.base.x < 1500 and (season != :winter or mark.base.y < 150)
    })

    mark = drifters.max_by(mark => mark.radius) else panic("nothing is in the air")
    middle = mark.base + mark.span / 2
    contrast = visit.lightness(middle) - visit.lightness(middle + vec2(20, 0))
    expect if season == :autumn { contrast < -20 } else { contrast > 20 }
  }
}

// ## Whole pictures

test "left alone, it paints a whole range, stamps it, and begins again on new paper" {
  set_time_limit(12m)
  var visit = Visit()
  visit.watch(150)
  expect visit.twin.seal == 1
  for hill in visit.twin.sheet.hills {
    x = hill.board.spout.x
    expect visit.lightness(vec2(x, hill.board.ground - Ridge(hill).height_at(x) + 30)) < 190
  }

  corner = seal.place(visit.twin.sheet.size) - vec2(17, 17)
  expect visit.color(corner).r > visit.color(corner).g + 100

  visit.watch(25)
  expect visit.twin.sheet.season == :summer and visit.lightness(corner) > 160
  bare = visit.color(vec2(800, 900))
  expect bare.r > 220 and bare.r > bare.b + 40
}

test "every vine of a range is painted along its route, and a late hill can stand behind" {
  set_time_limit(48m)
  var visit = finished_visit()
  visit.watch(1)
  expect visit.tab.texts(css(".tally")) == ["Spring rain · 22,000 landed, 20 in flower"]
  visit.expect_whole_picture()

  // Nothing is nearer than the last hill's Wayward vine.
  wayward = copy visit.twin.sheet.vines[17]
  expect visit.lightness(vec2(928, 970)) < 100
  for row in 14..28 { expect visit.lightness(wayward.place(F32(row) + 0.5)) < 130 }

  teal_peak = [vec2(815, 595), vec2(790, 620), vec2(850, 615)]
  before = teal_peak.map(at => visit.color(at))
  visit.drag(vec2(820, 400), vec2(1100, 700))
  visit.watch(30)
  expect visit.twin.sheet.hills[11].board.ground.is_near(700, 1)
  for number, at in teal_peak {
    expect before[number].g > before[number].r + 30 and is_like(visit.color(at), before[number], 8)
  }

  visit.expect_to_show(Model(visit.twin.sheet), visit.twin.sheet.hills.flat_map(places_around))
}

test "a full sheet that's poured in no order is painted from back to front, with every vine" {
  set_time_limit(48m)
  var visit = Visit(seed: 2)
  visit.stop_composer()
  for number in 1..24 {
    from = vec2(F32(number * 370 % 1100 + 200), F32(number * 53 % 250 + 180))
    visit.drag(from, vec2(from.x + 180, F32(number * 7 % 24 * 10 + 690)))
  }

  visit.toggle_hurry()
  visit.shrink_window()
  visit.watch(8)
  expect visit.twin.sheet.is_full() and visit.twin.sheet.is_still()
  expect visit.twin.sheet.vines.any(vine => vine.hill == 23)
  visit.expect_whole_picture()
}

test "an orange blossom stands out from the sun" {
  set_time_limit(48m)
  var visit = finished_visit()
  visit.watch(1)
  (sheet, palette) = (visit.twin.sheet, visit.twin.sheet.season.palette())
  vine = sheet.vines.min_by(vine => (vine.crown - vec2(1100, 190)).length()) else panic("it has 20")
  petals = blossom.marks(vine, palette).filter(mark => {
    mark.shape == :blade and (mark.base + mark.span * 1.15 - sheet.sun).length() < 80
  })

  expect petals.size >= 4
  for petal in petals {
    expect visit.lightness(petal.base + petal.span * 1.08)
      > visit.lightness(petal.base + petal.span * 0.75) + 45
  }

  // The rest of the sun is as red as ever.
  expect visit.lightness(sheet.sun + vec2(10, -40)) < 180
}
