// Looking through the album, and painting on. world/clearing.tests has the question on the easel.
import shading { vec2 }
import ./clearance { tray_pixels }
import ./paint/blossom
import ./sheet { Sheet }
import ./sitting { Sitting, Steps, with_pages }
import ./tracing { Tracing }

fn Sitting.shown(self) -> Sheet { @desk.viewing.world?.sheet else panic("no page is open") }

// The open page's place, the number of pages, and its hills.
fn Sitting.whereabouts(self) -> (Int, Int, Int) {
  :page(label) = @desk.showing() else panic("no page is open")
  (label.place, label.count, Int(@shown().hills.size))
}

test "the album opens at its newest page, leaves out the easel's, and stops at its ends" {
  var sitting = with_pages(3)
  sitting.send([:pour_somewhere])
  sitting.send([:toggle_album, :newer])
  expect sitting.stored.size == 4 and sitting.whereabouts() == (1, 3, 4)
  sitting.send([:older, :older, :older])
  expect sitting.whereabouts() == (3, 3, 2)
  sitting.send([:newer])
  expect sitting.whereabouts() == (2, 3, 3)
  sitting.send([:toggle_album, :toggle_album])
  expect sitting.whereabouts() == (1, 3, 4)
}

test "an album that hasn't been read yet isn't called empty" {
  var desk = Desk(World.opening(7, 1.6), "first")
  _ = desk.apply(:toggle_album)
  expect desk.showing() == :unread_album
  desk.take_album(Album([]))
  expect desk.showing() == :empty_album
  desk.take_album(with_pages(2).album())
  expect desk.showing() is :page(label) and label.place == 1
}

test "the open page stays open as another tab changes the album, unless it's taken out" {
  var sitting = with_pages(3)
  [newest, middle, oldest] = sitting.album().pages else panic("there are three")
  sitting.send([:toggle_album, :older, :replay_next])
  sitting.desk.take_album(Album([middle, oldest]))
  expect sitting.whereabouts() == (1, 2, 3) and sitting.desk.viewing.world?.gaze.replay is not none
  sitting.desk.take_album(Album([AlbumPage { ..middle, tracing: newest.tracing }, oldest]))
  expect sitting.whereabouts() == (1, 2, 4)
  sitting.desk.take_album(Album([oldest]))
  expect sitting.whereabouts() == (1, 1, 2)
  sitting.desk.take_album(Album([]))
  expect sitting.desk.showing() == :empty_album and sitting.desk.viewing.world is none
}

test "Escape ends a replay, and then closes the album, however soon it comes" {
  var sitting = with_pages(1)
  sitting.send([:toggle_album, :replay_next])
  sitting.run_for(2)
  sitting.send([:end_replay])
  expect sitting.desk.is_album_open
  sitting.run_for(each(0, 2))
  sitting.send([:end_replay])
  expect not sitting.desk.is_album_open
}

test "opening the album closes the question, and keeps the picture" {
  var sitting = with_pages(1)
  sitting.send([:pour_somewhere, :clear, :toggle_album, :agree(:clear_picture), :toggle_album])
  sitting.run_for(5)
  expect sitting.desk.question is none and sitting.desk.easel.serial == 0
}

test "no hill is taken back from the easel or from a page while the album is open" {
  var sitting = with_pages(1)
  sitting.send([:pour_somewhere])
  sitting.send([:toggle_album, :take_back])
  expect sitting.desk.easel.sheet.hills.size == 2 and sitting.whereabouts() == (1, 1, 2)
}

test "only the page that was asked about is removed, and the next older takes its place" {
  var sitting = with_pages(3)
  sitting.send([
    :agree(:remove_page), :ask_to_remove, :agree(:remove_page), :toggle_album, :agree(:remove_page),
  ])
  for closing in [Input.decline, :older, :newer, :toggle_album] {
    sitting.send([:ask_to_remove, closing, :agree(:remove_page)])
  }

  expect sitting.stored.size == 3
  sitting.send([:toggle_album, :older, :ask_to_remove, :agree(:remove_page), :agree(:remove_page)])
  expect sitting.tallies().map(tally => tally.0) == [4, 2] and sitting.whereabouts() == (2, 2, 2)
}

test "a question doesn't pass to the next page when another tab takes its own out" {
  var sitting = with_pages(2)
  sitting.send([:toggle_album, :ask_to_remove])
  sitting.desk.take_album(Album(sitting.album().pages[1..]))
  expect sitting.desk.apply(:agree(:remove_page)) is none
}

test "a copy gets the peas that its sheet's next hills would have had, up to 24, from the viewer" {
  var sitting = with_pages(1), unbroken = World.opening(7, 1.6)
  for _ in 0..23 { unbroken.pour_somewhere() }
  old_page = sitting.album().pages[0]
  sitting.reload(seed: 99, aspect: 0.5)
  sitting.send([:toggle_album, :paint_on])
  sitting.run_for(300)
  expect sitting.desk.showing() == :easel and sitting.album().pages == [old_page]
  expect Tracing(sitting.desk.easel.sheet) == old_page.tracing
  expect sitting.desk.easel.awaits_fresh_sheet()

  sitting.send(List.filled(30, Input.pour_somewhere))
  expect sitting.stored.size == 2 and sitting.album().pages[1] == old_page
  painted = sitting.album().pages[0].sheet()
  expect painted.hills.map(hill => hill.pour.routes)
    == unbroken.sheet.hills.map(hill => hill.pour.routes)
  expect painted.hills.starts_with(old_page.sheet().hills)
  expect painted.vines.starts_with(old_page.sheet().vines)
}

test "a copy is the viewer's picture at once, and the seasons go on from its own" {
  var sitting = Sitting()
  sitting.send([:clear])
  sitting.run_for(200)
  expect sitting.desk.easel.sheet.season == :autumn
  sitting.reload()
  sitting.send([:toggle_album, :paint_on, :clear])
  expect sitting.desk.question == :clear_picture

  sitting.send([:toggle_album, :paint_on])
  expect sitting.desk.question == :clear_picture
  sitting.send([:toggle_album, :clear, :agree(:clear_picture)])
  sitting.run_for(4)
  expect sitting.desk.easel.sheet.season == :autumn and sitting.stored.size == 1

  // The composer is back, and its sheet is nobody's.
  sitting.run_for(200)
  expect sitting.desk.easel.sheet.season == :night and sitting.stored.size == 2
}

test "painting on replaces the viewer's picture only if they agree, about that page" {
  var sitting = with_pages(2)
  sitting.send([:pour_somewhere, :toggle_album, :agree(:clear_picture)])
  for closing in [Input.decline, :older, :ask_to_remove] {
    sitting.send([:paint_on, closing, :agree(:clear_picture)])
  }

  sitting.send([:paint_on, :agree(:remove_page)])
  expect sitting.desk.easel.serial == 0 and sitting.stored.size == 3
  sitting.send([:agree(:clear_picture)])
  expect sitting.desk.showing() == :easel and sitting.desk.pages().size == 3
  expect Tracing(sitting.desk.easel.sheet) == sitting.album().pages[2].tracing
}

test "painting on asks nothing about a picture that's already being cleared" {
  var sitting = with_pages(1)
  sitting.send([:pour_somewhere, :clear, :agree(:clear_picture)])
  sitting.send([:toggle_album, :paint_on])
  sitting.run_for(5)
  expect sitting.desk.showing() == :easel and sitting.desk.easel.sheet.season == :spring
}

test "whatever is done in the album, nothing pours, and the easel waits untouched" (steps: Steps) {
  var sitting = with_pages(2)
  sitting.run_for(10)
  var unopened = copy sitting.desk.easel
  sitting.send([:toggle_album])
  for step in steps {
    if step is :reload(_) | :tool(:agree(:remove_page)) { continue }
    before = copy sitting
    sitting.take_step(step)
    if not sitting.desk.is_album_open {
      sitting = before
      continue
    }

    kept = sitting.desk.viewing.current() else panic("it has two pages")
    expect Tracing(sitting.shown()) == kept.tracing and sitting.desk.viewing.world?.seal == 0
    expect sitting.desk.viewing.world?.funnels() == [] and sitting.stored == before.stored
  }

  sitting.desk.resize(1.6)
  _ = sitting.desk.apply(:toggle_album)
  unopened.resize(1)
  unopened.resize(1.6)
  expect sitting.desk.easel.sheet.hills == unopened.sheet.hills
  for _ in 0..175 {
    sitting.frame(1)
    unopened.advance(1)
  }

  expect unopened.serial == 1
  expect Tracing(sitting.desk.easel.sheet) == Tracing(unopened.sheet)
}

const windows = [
  vec2(320, 500),
  vec2(375, 553),
  vec2(390, 800),
  vec2(568, 320),
  vec2(844, 300),
  vec2(1600, 1000),
]

fn expect_whole_and_clear(world: World, window: Vec2) {
  (sheet, view) = (world.sheet, world.gaze.view)
  expect view.top_left.x < 1 - sheet.margin and view.top_left.y < 1
  expect (view.top_left + view.size - sheet.size).x > sheet.margin - 1
  expect (view.top_left + view.size - sheet.size).y > -1
  for vine in sheet.vines {
    for mark in blossom.marks(vine, sheet.season.palette()) {
      expect ((mark.base + mark.span).y - view.top_left.y) / view.size.y * window.y
        < window.y - tray_pixels
    }
  }
}

test "the tray covers no petal, on a page or its copy, however low and crowded the flowers are" (
  seed: u8,
  x: u8,
  painted_in: u8,
) {
  first = windows[painted_in % 6]
  var sitting = Sitting(seed: seed, aspect: first.x / first.y)
  for _ in 0..23 {
    _ = sitting.desk.apply(:press(vec2(F32(x) / 255, 0.9)))
    _ = sitting.desk.apply(:release)
  }

  sitting.frame()
  sitting.reload()
  for window in windows {
    sitting.desk.resize(window.x / window.y, tray_pixels / window.y)
    sitting.send([:toggle_album])
    expect_whole_and_clear(sitting.desk.viewing.world else panic("it has a page"), window)
    sitting.send([:paint_on, :agree(:clear_picture)])
    expect_whole_and_clear(sitting.desk.easel, window)
  }
}
