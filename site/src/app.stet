// The page: it passes what a person does to the world, moves the world on, and has it painted.
import browser
import gpu
import graphics
import router
import ./paint/picture { Picture }
import ./world { World }

// Washes are soft, so more pixels than this would cost more than they show.
const most_pixels = 3_000_000

var screen: HTMLCanvasElement? = none
var has_gpu: Bool? = none

// A browser may take its GPU away, as after a long sleep, and then have none for a while.
task find_gpu {
  loop {
    @has_gpu = await gpu.start()
    if @has_gpu == true {
      await gpu.lost()
      @has_gpu = none
    }

    await sleep(2s)
  }
}

// An address such as /?seed=7 paints the same picture every time.
fn choose_seed() -> Int {
  router.query("seed")?.to_int() else Random.below(1_000_000_000)
}

// Fits the canvas to the window, and returns its width over its height.
fn fit(canvas: HTMLCanvasElement) -> F32 {
  graphics.resize_to_display(canvas, most_pixels)
  F32(max(canvas.width, 1)) / F32(max(canvas.height, 1))
}

task play {
  run while @has_gpu == true and @screen is some(canvas)

  var world = World.new(choose_seed(), fit(canvas)), picture = Picture()
  var last_frame = await Window.next_frame()
  loop {
    now = await Window.next_frame()
    world.resize(fit(canvas))

    // A hidden tab gets no frames, so the gap is limited.
    world.advance(F32(min((now - last_frame) / 1000.0, 1.0)))
    last_frame = now
    picture.draw(world, canvas)
  }
}

view Page() {
  <main>
    <canvas
      role="img"
      aria-label="Inky peas fall through pegs, and heap up into a range of misty hills."
      on.mount={@screen = element}
    ></canvas>
    if @has_gpu == false { <p>"This page needs WebGPU."</p> }
  </main>
}
