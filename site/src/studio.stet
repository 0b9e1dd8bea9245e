// The page's state. At each frame it passes what the viewer has done to the desk, moves it on,
// has it kept and painted, and notes what the views need to know.
import browser
import gpu
import graphics
import page
import router
import widgets/toasts
import ./chimes
import ./clearance { tray_share }
import ./desk { Desk, Input, Question, Showing }
import ./keeping
import ./paint/picture { Picture, draw_bare_paper }
import ./palette { InkId, Season }
import ./story { Story }
import ./world { World }

// Washes are soft, so more pixels than this would cost more than they show.
const most_pixels = 3_000_000

pub data Status {
  showing: Showing = :easel,
  season: Season = :spring,
  ink: InkId = 0,
  peas: Int = 0,
  flowers: Int = 0,
  story: Story? = none,
  is_full: Bool = false,
  can_take_back: Bool = false,
  awaits_fresh_sheet: Bool = false,
  question: Question? = none,
  paints_by_itself: Bool = true,
  is_hurrying: Bool = false,
  is_on_flower: Bool = false,
}

pub var status = Status {}
pub var has_gpu: Bool? = none
var gpus_lost = 0
var has_greeted = false
var inputs: List<Input> = []
var is_save_due = false

// What a key or a button of the tray asks for. The sound and saving are no business of the desk's.
pub type Order = tell_desk(Input) | toggle_sound | save

pub fn obey(order: Order) {
  if @has_gpu != true { return }
  match order {
    :tell_desk(input) => @inputs.push(input)
    :toggle_sound => chimes.toggle()
    :save => @is_save_due = true
  }
}

pub fn send(input: Input) { obey(:tell_desk(input)) }

// A browser may take its GPU away, as after a long sleep, and then have none for a while.
task find_gpu {
  loop {
    @has_gpu = await gpu.start()
    if @has_gpu == true {
      await gpu.lost()
      @has_gpu = none
      @gpus_lost += 1

      // Nothing is heard until it's back, so a press that's under way would never end.
      @inputs.push(:withdraw)
    }

    await sleep(2s)
  }
}

// The world outlasts the GPU, so a picture carries on from where it was.
pub fn play(canvas: HTMLCanvasElement) {
  claim before World.opening(_, _) { not World.opening called }

  var desk = Desk(World.opening(choose_seed(), fit(canvas)), page.uuid())
  loop {
    now = await Window.next_frame()
    if @has_gpu == true { await play_until_gpu_is_lost(edit desk, canvas, now) }
  }
}

// The easel keeps its own Picture while the album is open, since its veils are slow to make again.
type Pictures { easel: Picture, page: Picture }

fn Pictures.for_world(self, world: World) -> edit Picture {
  if world.authorship.is_page() { @page } else { @easel }
}

fn play_until_gpu_is_lost(edit desk: Desk, canvas: HTMLCanvasElement, start: F64) {
  lost_before = @gpus_lost
  var pictures = Pictures { easel: Picture(), page: Picture() }, last_frame = start
  loop {
    now = await Window.next_frame()
    if @gpus_lost != lost_before { return }

    // A hidden tab gets no frames, so the gap is limited.
    play_frame(edit desk, edit pictures, canvas, F32(min((now - last_frame) / 1000.0, 1.0)))
    last_frame = now
  }
}

fn play_frame(edit desk: Desk, edit pictures: Pictures, canvas: HTMLCanvasElement, seconds: F32) {
  desk.resize(fit(canvas), tray_share(window_height: Window.size().1))

  // What's saved is what the viewer was looking at, so this comes before anything changes.
  if replace(edit @is_save_due, false) and desk.on_show() is some(world) {
    save(edit pictures.for_world(world), world, canvas)
  }

  if keeping.take_news() is some(album) {
    desk.take_album(album)
    if not replace(edit @has_greeted, true) { greet(desk) }
  }

  for input in replace(edit @inputs, []) { pass_on(edit desk, input) }
  desk.advance(seconds)
  keeping.keep_up(desk)

  if desk.on_show() is some(world) {
    pictures.for_world(world).draw(world, canvas)
  } else {
    draw_bare_paper(desk.easel, canvas)
  }

  latest = status_of(desk)
  chimes.accompany(@status, latest)
  @status = latest
}

fn pass_on(edit desk: Desk, input: Input) {
  claim before keeping.remove(id) { Desk.apply(_, input) returned some(id) }

  if desk.apply(input) is some(id) { keeping.remove(id) }
}

fn greet(desk: Desk) {
  if desk.pages().first()?.is_mine() == true {
    toasts.show("Your last picture is in the album.", duration: 10s)
  }
}

// The picture is painted again on a canvas of its own, so the screen keeps its preview.
fn save(edit picture: Picture, world: World, screen: HTMLCanvasElement) {
  claim before download(saved) {
    last Picture.draw(_, painted, saved) returned _
      and painted.preview() is none
      and identical(painted.sheet, world.sheet)
  }

  var untouched = copy world
  untouched.withdraw()
  canvas = document.create_element("canvas")
  canvas.width = screen.width
  canvas.height = screen.height
  picture.draw(untouched, canvas)
  download(canvas)
}

action download(canvas: HTMLCanvasElement) {
  skip if running

  // The canvas is blank until this frame's painting has been sent to the GPU.
  await sleep(0s)
  if await canvas.blob("image/png") is some(image) {
    Files.download(File([image], "where-the-odd-peas-land.png"))
  } else {
    toasts.show("The picture couldn't be saved.", kind: :error)
  }
}

// An address such as /?seed=7 gives the same peas every time.
fn choose_seed() -> Int {
  // Without one, it's the first number that's drawn.
  claim Random.below.calls.size <= 1
  claim if last Random.below returned drawn { result == drawn }

  router.query("seed")?.to_int() else Random.below(1_000_000_000)
}

// Fits the canvas to the window, and returns its width over its height.
fn fit(canvas: HTMLCanvasElement) -> F32 {
  graphics.resize_to_display(canvas, most_pixels)
  F32(max(canvas.width, 1)) / F32(max(canvas.height, 1))
}

fn status_of(desk: Desk) -> Status {
  showing = desk.showing()
  world = desk.on_show() else return Status { showing, season: desk.easel.sheet.season }
  Status {
    showing,
    season: world.sheet.season,
    ink: world.ink,
    peas: world.sheet.hills.sum(hill => hill.pour.landed),
    flowers: world.sheet.vines.count(vine => vine.is_in_bloom()),
    story: story_of(world),
    is_full: world.sheet.is_full(),
    can_take_back: world.can_take_back(),
    awaits_fresh_sheet: world.awaits_fresh_sheet(),
    question: desk.question,
    paints_by_itself: world.paints_by_itself,
    is_hurrying: world.is_hurrying,
    is_on_flower: world.flower_under_hand() is not none,
  }
}

fn story_of(world: World) -> Story? {
  replay = try world.gaze.replay
  vine = world.sheet.vines[replay.vine]
  Story { species: vine.species(), route: vine.route, bounces: replay.bounces() }
}
