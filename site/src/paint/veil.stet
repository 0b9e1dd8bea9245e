// The veil of rain over a hill, which is one faint stroke for each of its peas.
//
// The strokes are added up in a grid that's laid over the board. Each line of the grid lies at one
// depth, and is cut into strips that are small enough for a thread of the GPU to hold. A strip inks
// itself wherever a pea crosses it.
import gpu
import graphics { RenderPass }
import shading { Rgb, Vec2, fract, ln, mix, noise, saturate, smoothstep, vec2 }
import ../board { Board, floor_depth, spout_depth }
import ../pea { Pea, depth_after }
import ../rules/route { slot_count }
import ./paper { Scene }

const line_count = 400
const strips_per_line = 8
const strip_width = 116
const column_count = strips_per_line * strip_width

// `passed` is how many peas have crossed the strip's line. Each has left 1.0 of ink on that line.
data Strip { ink: [F32; strip_width] = [0; strip_width], passed: u16 = 0 }

pub type Veil { strips: gpu.Buffer<Strip> } where strips.size == line_count * strips_per_line

pub fn Veil.new() -> Veil {
  Veil { strips: gpu.Buffer.filled_by(line_count * strips_per_line, _ => Strip {}) }
}

fn depth_of(line: F32) -> F32 { mix(spout_depth, floor_depth, line / (line_count - 1)) }

fn line_of(depth: F32) -> F32 {
  (depth - spout_depth) / (floor_depth - spout_depth) * (line_count - 1)
}

fn column_of(across: F32) -> F32 { (across / slot_count + 0.5) * (column_count - 1) }

// Draws each pea's stroke on down to where the pea is, `age` seconds into the pour.
pub fn Veil.catch_up(edit self, peas: gpu.Buffer<Pea>, age: F32) {
  @strips.each((number, edit strip) => {
    depth = depth_of(F32(number / strips_per_line))
    first_column = F32(number % strips_per_line * strip_width)
    for next in Int(strip.passed)..peas.size {
      pea = peas.items()[next]
      if depth_after(age - pea.released) < depth { break }
      strip.blot(column_of(pea.across(depth)) - first_column)
      strip.passed = strip.passed.saturating_add(1)
    }
  })
}

// Shares a pea's ink between the columns on either side of it, if they're in this strip.
fn Strip.blot(edit self, column: F32) {
  if column.floor().to_int(-1, strip_width - 1) is some(left) {
    if left >= 0 { @ink[left] += 1 - fract(column) }
    if left + 1 < strip_width { @ink[left + 1] += fract(column) }
  }
}

fn Veil.cell(self, line: F32, column: F32) -> F32 {
  (x, y) = (column.to_int_clamped(0, column_count - 1), line.to_int_clamped(0, line_count - 1))
  @strips.items()[y * strips_per_line + x / strip_width].ink[x % strip_width]
}

fn Veil.ink_on_line(self, line: F32, column: F32) -> F32 {
  mix(@cell(line, column), @cell(line, column + 1), fract(column))
}

// About how many strokes pass through a place on the board.
fn Veil.strokes_at(self, across: F32, depth: F32) -> F32 {
  (line, column) = (line_of(depth), column_of(across))
  mix(@ink_on_line(line, column), @ink_on_line(line + 1, column), fract(line))
}

// The ink dries paler, as `wetness` goes from 1.0 to 0.0.
pub fn Veil.draw(self, edit pass: RenderPass, board: Board, ink: Rgb, wetness: F32, scene: Scene) {
  tint = scene.soak(ink, 0.75)
  pass.draw_quads(
    gpu.Buffer.of([board.band(board.spout.y, board.ground)]),
    :alpha,
    quad => quad,
    (pixel, _) => tint.with_alpha(
      @opacity_at(pixel.position_2d(), board, wetness) * scene.palette.glaze
    ),
  )
}

fn Veil.opacity_at(self, at: Vec2, board: Board, wetness: F32) -> F32 {
  (across, depth) = board.locate(at)
  strokes = @strokes_at(across, depth)
  if strokes <= 0 { return 0 }

  // Damp paper takes less from each stroke than from the one before. So a lone stroke can be seen,
  // and a thousand still make a veil. Where there are many, the ink runs down in streaks.
  streaks = noise(at * vec2(0.33, 0.011)) * 0.9 + noise(at * vec2(0.06, 0.005)) * 0.7
  soaked = saturate(strokes * 2) * 0.15 + ln(1 + strokes) * (0.03 + streaks * streaks * 0.12)

  // As it dries, its top melts into the sky.
  lasting = 0.05 + smoothstep(-2, 24, depth) * 0.42
  saturate(soaked) * mix(lasting, smoothstep(-2, 6, depth), wetness)
    * smoothstep(0, 40, board.ground - at.y)
}
