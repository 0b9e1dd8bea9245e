// What every test in a browser uses to open the page, work it and read it.
import test_tabs { BrowserTab, becomes_true, css, open_blank_tab, wait }

// Opens the page and lets it run for a moment. The tests' GPU is slow, so it has two frames a
// second, and draws nothing until it's told to.
pub fn open_window(
  seed: Int = 7,
  width: Int = 1600,
  height: Int = 1000,
  running_for: Duration = 1s,
) -> BrowserTab {
  tab = open_blank_tab()
  tab.add_gpu()
  tab.resize(width, height)
  tab.set_frame_rate(2)
  tab.visit("/?seed={seed}")
  tab.set_gpu_drawing(false)
  wait(running_for)
  tab
}

// One that has stopped painting by itself, and so has only its first hill.
pub fn small_quiet_window() -> BrowserTab {
  tab = open_window(width: 640, height: 400)
  tab.press("a")
  wait(1s)
  tab
}

// A large one like that, whose hill has flowered.
pub fn first_hill() -> BrowserTab {
  tab = open_window()
  press(tab, ["a"])
  wait(20s)
  tab
}

// A reload would turn the drawing back on.
pub fn reload(tab: BrowserTab) {
  tab.reload()
  tab.set_gpu_drawing(false)
  wait(2s)
}

pub fn draw_a_frame(tab: BrowserTab) {
  tab.set_gpu_drawing(true)
  wait(500ms)
  tab.set_gpu_drawing(false)
}

// ## Working it

// Presses each key, and lets a frame pass after it.
pub fn press(tab: BrowserTab, keys: [Str]) {
  for key in keys {
    tab.press(key)
    wait(500ms)
  }
}

// Clicks a button, and leaves time for the page to answer.
pub fn choose(tab: BrowserTab, label: Str) {
  tab.click(label)
  wait(1s)
}

// Clicks whatever is at this place in the window, and lets no time pass. Around a dialog, that's
// its backdrop.
pub fn touch(tab: BrowserTab, x: F64, y: F64) {
  top = css(if tab.count(css("dialog")) > 0 { "dialog" } else { "body" })
  box = tab.bounding_box(top)
  tab.point_at(top, x - box.x, y - box.y)
  tab.pointer_down()
  tab.pointer_up()
}

// Takes a fresh sheet in the place of the viewer's picture.
pub fn clear_it(tab: BrowserTab) {
  press(tab, ["n"])
  choose(tab, "Clear it")
}

pub fn remove_open_page(tab: BrowserTab) {
  choose(tab, "Remove")
  choose(tab, "Remove it")
}

// ## Reading it

pub fn tally(tab: BrowserTab) -> Text { tab.texts(css(".tally")).join(" ") }

pub fn is_on(tab: BrowserTab, button: Str) -> Bool {
  tab.attribute(button, "aria-pressed") == "true"
}

pub fn wait_for_tally(tab: BrowserTab, words: Str) {
  expect becomes_true(4m, () => tab.has_text(css(".tally"), words))
}

// Whether there's a funnel of ink over this spout, on bare sky.
pub fn shows_funnel(tab: BrowserTab, x: F64, y: F64) -> Bool {
  draw_a_frame(tab)
  tab.color_at(css("canvas"), x, y - 14.0).r < 190
}

// The lines of the album's caption.
pub fn caption(tab: BrowserTab) -> List<Text> { tab.texts(css(".caption h1, .caption p")) }
