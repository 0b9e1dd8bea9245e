// The keyboard's pointer: a ring that the arrow keys move over the paper, and that Enter presses.
import shading { vec2 }
import ./studio { send }

const steps_across: F32 = 40

// From (0, 0) to (1, 1) across the window.
var aim = vec2(0.5, 0.4)

var is_dragging = false

// Moves the sight if this is an arrow key. With Shift, that begins a drag.
pub fn steer(event: KeyEvent) {
  if event.ctrl or event.alt or event.meta { return }
  way = match event.key {
    "ArrowLeft" => vec2(-1, 0)
    "ArrowRight" => vec2(1, 0)
    "ArrowUp" => vec2(0, -1)
    "ArrowDown" => vec2(0, 1)
    else => return
  }

  event.prevent_default()
  Window.focus("sight")
  if event.shift and not @is_dragging {
    @is_dragging = true
    send(:press(@aim))
  }

  @aim = (@aim + way / steps_across).max(vec2(0, 0)).min(vec2(1, 1))
  send(:point(@aim))
}

fn touch() {
  send(if @is_dragging { :point(@aim) } else { :press(@aim) })
  @is_dragging = false
  send(:release)
}

fn call_off() {
  if @is_dragging { send(:withdraw) }
  @is_dragging = false
}

pub view Sight() {
  <button
    id="sight"
    class="plain sight"
    aria-label="Touch the paper"
    aria-describedby="sight-help"
    style.left="{@aim.x * 100}%"
    style.top="{@aim.y * 100}%"
    on.click={touch()}
    on.keydown.escape={call_off()}
    on.blur={call_off()}
  ></button>
  <p id="sight-help" class="sight-help">"Arrow keys aim, or drag with Shift. Enter touches."</p>
}
