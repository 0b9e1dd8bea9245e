// The canvas, and the pointer on it.
import browser
import shading { Vec2, vec2 }
import ./desk { Input }
import ./hand { longest_slip_in_pixels }
import ./studio { send }

// The press that's under way. Only one pointer is followed at a time, or a second finger would look
// like a drag of the first.
var held: PointerEvent? = none

fn is_followed(event: PointerEvent) -> Bool { (@held?.id else event.id) == event.id }

fn uv_of(event: PointerEvent) -> Vec2 {
  vec2(F32(event.x / max(event.width, 1.0)), F32(event.y / max(event.height, 1.0)))
}

fn press(event: PointerEvent) {
  if event.button != 0 or not is_followed(event) { return }
  @held = event
  send(:press(uv_of(event)))
}

// A pointer that has only slipped counts as still being where it was pressed.
fn move(event: PointerEvent) {
  if not is_followed(event) { return }
  start = @held else event
  has_slipped = (event.x - start.x).hypot(event.y - start.y) <= longest_slip_in_pixels
  send(:point(uv_of(if has_slipped { start } else { event })))
}

fn let_go(event: PointerEvent, input: Input) {
  if not is_followed(event) { return }
  @held = none
  send(input)
}

pub view Easel() {
  <canvas
    role="img"
    aria-label="Inky peas fall through pegs and heap up into misty hills. The strays grow into flowering vines."
    class.on-flower={studio.status.is_on_flower}
    on.mount={await studio.play(element)}
    on.pointerdown={press(event)}
    on.pointermove={move(event)}
    on.pointerup={let_go(event, :release)}
    on.pointercancel={let_go(event, :withdraw)}
    on.pointerleave={let_go(event, :withdraw)}
  ></canvas>
}
