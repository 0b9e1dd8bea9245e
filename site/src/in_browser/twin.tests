// For tests that look at pixels: the page, and a twin of its world, which tells them where to look.
import shading { Vec2, vec2 }
import test_tabs { BrowserTab, TestColor, css, wait }
import ../album { AlbumPage }
import ../clearance { tray_pixels }
import ../hill { Hill }
import ../paint/foliage
import ../paint/model { Model }
import ../palette { Palette }
import ../ridge { Ridge }
import ../tracing { Tracing, is_finish_of }
import ../vine { Vine }
import ../world { World }
import ./tabs { open_window, reload, touch }

pub data Visit { tab: BrowserTab, twin: World, window: Vec2 = vec2(1600, 1000) }

pub fn Visit.new(seed: Int = 7, width: Int = 1600) -> Visit {
  tab = open_window(seed, width, running_for: 500ms)

  // The page has had a frame or two by now, depending on how soon it found its GPU.
  var twin = World.opening(seed, F32(width) / 1000)
  for _ in 0..3 {
    if tab.has_text(css(".tally"), "· {twin.sheet.hills[0].pour.landed} landed") { break }
    twin.advance(0.5)
  }

  Visit { tab, twin, window: vec2(F32(width), 1000) }
}

// The picture as it is at 150 seconds, but hurried there, and with the composer stopped.
pub fn finished_visit() -> Visit {
  var visit = Visit()
  visit.toggle_hurry()
  while visit.twin.seal < 1 {
    wait(500ms)
    visit.twin.advance(0.5)
  }

  visit.toggle_hurry()
  visit.stop_composer()
  visit
}

// Lets time pass, and draws only its last frame.
pub fn Visit.watch(edit self, seconds: Int) {
  @tab.set_gpu_drawing(false)
  wait(1s * seconds - 500ms)
  @tab.set_gpu_drawing(true)
  wait(500ms)
  for _ in 0..seconds * 2 { @twin.advance(0.5) }
}

// ## Doing the same to both

pub fn Visit.touch(edit self, at: Vec2) {
  touch(@tab, F64(at.x), F64(at.y))
  @twin.press(at / @window)
  @twin.release()
}

pub fn Visit.drag(edit self, from: Vec2, to: Vec2) {
  @tab.set_gpu_drawing(false)
  @tab.point_at(css("canvas"), F64(from.x), F64(from.y))
  @tab.pointer_down()
  @tab.point_at(css("canvas"), F64(to.x), F64(to.y))
  @tab.pointer_up()
  @twin.press(from / @window)
  @twin.point(to / @window)
  @twin.release()
}

pub fn Visit.stop_composer(edit self) {
  @tab.click("Paint by itself")
  @twin.paints_by_itself = false
}

pub fn Visit.toggle_hurry(edit self) {
  @tab.press("h")
  @twin.is_hurrying = not @twin.is_hurrying
}

pub fn Visit.replay_next(edit self) {
  @tab.set_gpu_drawing(false)
  @tab.press("r")
  @twin.replay_next()
}

pub fn Visit.take_back(edit self) {
  @tab.press("z")
  @twin.take_back()
}

pub fn Visit.resize(edit self, width: Int, height: Int) {
  @tab.resize(width, height)
  @window = vec2(F32(width), F32(height))
  @twin.resize(@window.x / @window.y, tray_pixels / @window.y)
}

// A frame with many hills takes the tests' GPU some ten seconds in the large window.
pub fn Visit.shrink_window(edit self) { @resize(640, 400) }

// Reloads, and opens the album. Its page has to be the picture that the twin has painted.
pub fn Visit.reopen(edit self) {
  @tab.set_gpu_drawing(false)
  reload(@tab)
  @tab.press("b")
  (painted, is_sealed) = (copy @twin.sheet, @twin.seal > 0)
  kept = AlbumPage {
    id: "",
    first_kept: Clock.now(),
    pours: 1,
    is_sealed,
    tracing: Tracing(painted),
  }

  @twin = @twin.for_page(kept, 0)
  expect is_finish_of(@twin.sheet, painted) and @twin.sheet.vines.size == painted.vines.size
}

// ## Looking at the picture

pub fn Visit.pixel_of(self, at: Vec2) -> Vec2 {
  (at - @twin.gaze.view.top_left) / @twin.gaze.view.size * @window
}

// The color that the window shows for a place on the paper.
pub fn Visit.color(self, at: Vec2) -> TestColor {
  pixel = @pixel_of(at)
  @tab.color_at(css("canvas"), F64(pixel.x), F64(pixel.y))
}

pub fn Visit.lightness(self, at: Vec2) -> Int {
  color = @color(at)
  (color.r + color.g + color.b) / 3
}

pub fn Visit.replayed(self) -> Vine {
  @twin.sheet.vines[@twin.gaze.replay?.vine else panic("nothing is being replayed")]
}

// Places all over a plant: its root, its blossom, its florets, and its stem and leaves all the way.
pub fn places_on(vine: Vine, palette: Palette) -> List<Vec2> {
  var places: List<Vec2> = [vine.board.landing(vine.route), vine.crown]
  for row in 0..28 by 3 {
    leaf = foliage.leaf(vine, row, palette)
    places += [vine.place(F32(row) + 0.5), leaf.base + leaf.span * 0.4]
  }

  places + vine.florets().map(floret => floret.center)
}

// Places just over a hill's outline, where its veil is, and just under it, and well inside.
pub fn places_around(hill: Hill) -> List<Vec2> {
  var places = List<Vec2>()
  for across in -5..=5 {
    x = hill.board.spout.x + F32(across) * hill.board.pitch
    ridge = hill.board.ground - Ridge(hill).height_at(x)
    places += [vec2(x, ridge - 40), vec2(x, ridge + 10), vec2(x, ridge + 60)]
  }

  places
}

pub fn is_like(color: TestColor, other: TestColor, within: Int) -> Bool {
  [color.r - other.r, color.g - other.g, color.b - other.b].all(gap => gap.abs() <= within)
}

// Each of these places that's in the window has the color that the model gives it. The GPU rounds
// after each coat of paint, so it may be a little off.
pub fn Visit.expect_to_show(self, model: Model, places: [Vec2]) {
  for place in places {
    pixel = @pixel_of(place).map(x => x.floor()) + 0.5
    if not (0 < pixel.x < @window.x and 0 < pixel.y < @window.y) { continue }
    shown = @tab.color_at(css("canvas"), F64(pixel.x), F64(pixel.y))
    expect is_like(shown, model.color(@twin, pixel, @window), 6)
  }
}

pub fn Visit.expect_whole_picture(self) {
  sheet = @twin.sheet
  model = Model(sheet)
  for vine in sheet.vines {
    @expect_to_show(model, places_on(vine, sheet.season.palette()))
  }

  for hill in sheet.hills { @expect_to_show(model, places_around(hill)) }
}
