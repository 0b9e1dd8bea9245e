// Replaying a flower's fall.
import shading { vec2 }
import test_tabs { becomes_true, css, wait }
import ../paint/foliage
import ../paint/model { Model }
import ./tabs { first_hill, press, tally }
import ./twin { Visit, finished_visit, places_around, places_on }

with test_tabs

test "touching a flower replays its fall, and tells its odds" {
  set_time_limit(48m)
  var visit = Visit()
  visit.watch(14)
  vine = copy visit.twin.sheet.vines[0]
  visit.touch(vine.crown)
  visit.watch(4)

  // The pea has struck thirteen pegs, and the stem is gilded only as far as that.
  pea = visit.color(vine.place(12.85) + vec2(1, 2))
  expect pea.g > pea.r + 50 and pea.g > pea.b + 80
  (gilded, plain) = (visit.color(vine.place(6.5)), visit.color(vine.place(20.5)))
  expect gilded.r > gilded.b + 150 and plain.r < 150
  expect visit.tab.texts(css(".bounces span")).size == 13

  visit.watch(5)
  expect vine.route.bits == 0b0000_0000_1001_0100_0000_0001_0001
  expect visit.tab.texts(css(".story h2, .story p")) == [
    "Stray rattle aster",
    "About one pea in 1,096 strays this far.",
    "23 left, 5 right",
    "R L L L R L L L L L L L L L R L R L L R L L L L L L L L",
  ]

  visit.watch(6)
  expect visit.tab.count(css(".story")) == 0
}

test "each replay shows that flower's own plant and hill, and fades the rest" {
  set_time_limit(48m)
  var visit = finished_visit()
  visit.shrink_window()
  (model, palette) = (Model(visit.twin.sheet), visit.twin.sheet.season.palette())
  (first_hill, first_vine) = (copy visit.twin.sheet.hills[0], copy visit.twin.sheet.vines[0])
  for _ in 0..20 {
    visit.replay_next()
    visit.watch(1)
    (vine, sheet) = (visit.replayed(), visit.twin.sheet)
    others = [first_vine.crown, first_hill.board.place(0, 33), sheet.vines[17].crown]
    own = places_on(vine, palette) + places_around(sheet.hills[vine.hill])

    // The pea is still waiting at the spout.
    places = (own + others).filter(at => (at - vine.board.spout).length() > 9)
    visit.expect_to_show(model, places)
  }
}

test "a replay gilds its own vine, and brings a landing from beyond the edge into view" {
  set_time_limit(48m)
  var visit = finished_visit()
  visit.touch(vec2(316, 165))
  visit.watch(11)
  landing = visit.replayed().board.landing(visit.replayed().route)
  pixel = (landing - visit.twin.gaze.view.top_left) / visit.twin.gaze.view.size * visit.window
  expect landing.x.is_near(-135, 1) and 20 < pixel.x < 1580
  expect F64(pixel.y) < visit.tab.bounding_box(css(".tray")).y - 20.0
  pea = visit.color(landing + vec2(1, 2))
  expect pea.g > pea.r + 50 and pea.g > pea.b + 80

  // R goes on from that flower, and round to the luckiest.
  while visit.replayed().route.bits != 67_174_784 { visit.replay_next() }
  visit.watch(11)
  expect visit.tab.texts(css(".story h2, .story .tally"))
    == ["Wayward zigzag lily", "24 left, 4 right"]
  (lily, hills) = (visit.replayed(), visit.twin.sheet.hills)
  for row in 0..28 {
    gilded = visit.color(lily.place(F32(row) + 0.5))
    mark = foliage.leaf(lily, row, visit.twin.sheet.season.palette())
    leaf = visit.color(mark.base + mark.span * 0.5)
    expect gilded.r > gilded.b + 150 and leaf.g > leaf.r and leaf.r < 190
  }

  expect visit.color(lily.crown + vec2(15, 0)).r > visit.color(lily.crown + vec2(15, 0)).b + 80
  expect lily.hill == 3 and visit.lightness(hills[3].board.place(0, 30)) < 150
  expect visit.lightness(hills[0].board.place(0, 28)) > 200
  expect visit.lightness(visit.twin.sheet.vines[0].place(14.5)) > 190
}

test "a hill that's poured just as a replay begins waits for it to end" {
  set_time_limit(12m)
  tab = first_hill()
  tab.press("p")
  press(tab, ["r"])
  expect tab.is_visible("Stray rattle aster")
  expect becomes_true(20s, () => tab.count(css(".story")) == 0)
  expect tally(tab) == "Spring rain · 2,000 landed, 2 in flower"
  wait(30s)
  expect tally(tab) == "Spring rain · 4,000 landed, 4 in flower"
}
