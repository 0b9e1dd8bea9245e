// The page: it passes what a person does to the world, moves the world on, and has it painted.
import browser
import gpu
import graphics
import router
import shading { Vec2, vec2 }
import ./paint/picture { Picture }
import ./story { Caption, Story }
import ./world { World }

// Washes are soft, so more pixels than this would cost more than they show.
const most_pixels = 3_000_000

// What the viewer has done. The world hears of it at the next frame.
type Input = point(Vec2) | press(Vec2) | release | withdraw

var inputs: List<Input> = []
var screen: HTMLCanvasElement? = none
var has_gpu: Bool? = none
var told: Story? = none
var is_on_flower = false

// A browser may take its GPU away, as after a long sleep, and then have none for a while.
task find_gpu {
  loop {
    @has_gpu = await gpu.start()
    if @has_gpu == true {
      await gpu.lost()
      @has_gpu = none
    }

    await sleep(2s)
  }
}

// An address such as /?seed=7 paints the same picture every time.
fn choose_seed() -> Int {
  router.query("seed")?.to_int() else Random.below(1_000_000_000)
}

// Fits the canvas to the window, and returns its width over its height.
fn fit(canvas: HTMLCanvasElement) -> F32 {
  graphics.resize_to_display(canvas, most_pixels)
  F32(max(canvas.width, 1)) / F32(max(canvas.height, 1))
}

fn apply(edit world: World, input: Input) {
  match input {
    :point(uv) => world.point(uv)
    :press(uv) => world.press(uv)
    :release => world.release()
    :withdraw => world.withdraw()
  }
}

fn story_of(world: World) -> Story? {
  replay = try world.replay
  vine = world.sheet.vines[replay.vine]
  Story { species: vine.species(), route: vine.route, bounces: replay.bounces() }
}

task play {
  run while @has_gpu == true and @screen is some(canvas)

  var world = World.new(choose_seed(), fit(canvas)), picture = Picture()
  var last_frame = await Window.next_frame()
  loop {
    now = await Window.next_frame()
    world.resize(fit(canvas))
    for input in replace(edit @inputs, []) { apply(edit world, input) }

    // A hidden tab gets no frames, so the gap is limited.
    world.advance(F32(min((now - last_frame) / 1000.0, 1.0)))
    last_frame = now
    picture.draw(world, canvas)
    @told = story_of(world)
    @is_on_flower = world.flower_under_hand() is not none
  }
}

fn uv_of(event: PointerEvent) -> Vec2 {
  vec2(F32(event.x / max(event.width, 1.0)), F32(event.y / max(event.height, 1.0)))
}

// Only one pointer is followed at a time, or a second finger would look like a drag of the first.
var held_by: Int? = none

fn press(event: PointerEvent) {
  if event.button != 0 or not is_followed(event) { return }
  @held_by = event.id
  @inputs.push(:press(uv_of(event)))
}

fn is_followed(event: PointerEvent) -> Bool { (@held_by else event.id) == event.id }

fn let_go(event: PointerEvent, input: Input) {
  if not is_followed(event) { return }
  @held_by = none
  @inputs.push(input)
}

view Page() {
  <main>
    <canvas
      role="img"
      aria-label="Inky peas fall through pegs, and heap up into a range of misty hills."
      class.on-flower={@is_on_flower}
      on.mount={@screen = element}
      on.pointerdown={press(event)}
      on.pointermove={if is_followed(event) { @inputs.push(:point(uv_of(event))) }}
      on.pointerup={let_go(event, :release)}
      on.pointercancel={let_go(event, :withdraw)}
      on.pointerleave={let_go(event, :withdraw)}
    ></canvas>
    if @told is some(told) { <Caption story={told}/> }
    if @has_gpu == false { <p class="notice">"This page needs WebGPU."</p> }
  </main>
}
