// The brush marks that plants are made of. A plant's marks are all laid out when it sprouts, and
// each grows in when the plant reaches the mark's own age.
import gpu
import graphics { RenderPass }
import shading {
  Quad, Rgb, Rgba, Vec2, abs, direction, exp, noise, saturate, sin, smoothstep, vec2,
}
import ./paper { Scene }

const thread_radius: F32 = 0.55

// How far around a mark the sun is washed away.
const wash_width: F32 = 6

// A `line` has round ends, a `blade` is a leaf or a petal, and a `stamen` is a thread with a bead
// on its tip. A `ripple` is a ring that fades as it spreads.
pub type Shape = line | blade | stamen | dot | ripple

// A blade is widest nearer its tip as `skew` passes 1.0. Its ends are pointed if `roundness` is
// 1.0, and round at 2.0. `notch` is the share of its length that's cut out of the tip.
pub data Outline { skew: F32 = 0.75, roundness: F32 = 1, notch: F32 = 0 }

// A mark runs from `base` to `base + span`, and is `radius` wide on either side. `bend` bows its
// middle sideways, by that share of its length. It rocks about its base, by `sway` radians. A blade
// starts to take its tip's color at the share `tip_from` of its length.
pub data Mark {
  shape: Shape,
  base: Vec2,
  span: Vec2 = vec2(0.01, 0),
  radius: F32,
  color: Rgb,
  tip_color: Rgb,
  born: F32,
  growing_seconds: F32 = 0.9,
  outline: Outline = Outline {},
  bend: F32 = 0,
  sway: F32 = 0,
  tip_from: F32 = 0,
}

// A line that's drawn from one place to another, between two ages.
pub fn line(from: Vec2, to: Vec2, radius: F32, color: Rgb, born: F32, done: F32) -> Mark {
  Mark {
    shape: :line,
    base: from,
    span: to - from,
    radius,
    color,
    tip_color: color,
    born,
    growing_seconds: done - born,
  }
}

pub fn dot(center: Vec2, radius: F32, color: Rgb, born: F32) -> Mark {
  Mark { shape: :dot, base: center, radius, color, tip_color: color, born }
}

pub fn ripple(center: Vec2, radius: F32, color: Rgb, born: F32) -> Mark {
  Mark { ..dot(center, radius, color, born), shape: :ripple, growing_seconds: 0.6 + radius / 40 }
}

// `haze` pales the marks toward the paper's color.
pub fn draw(
  edit pass: RenderPass,
  marks: gpu.Buffer<Mark>,
  age: F32,
  scene: Scene,
  haze: F32 = 0,
  opacity: F32 = 1,
) {
  pass.draw_quads(
    marks,
    :alpha,
    mark => mark.quad(age, scene),
    (pixel, mark) => {
      color = mark.color_at(pixel.uv, age, scene)
      color.rgb().mix(scene.palette.paper, haze).with_alpha(color.a * opacity)
    },
  )
}

// Washes the sun away from around these marks, before they're painted, so that they stand against
// plain sky.
pub fn wash_around(edit pass: RenderPass, marks: gpu.Buffer<Mark>, age: F32, scene: Scene) {
  pass.draw_quads(
    marks,
    :alpha,
    mark => mark.widened().quad(age, scene),
    (pixel, mark) => {
      at = pixel.position_2d()
      scene.washed_sky(at).with_alpha(mark.washing_at(at, age))
    },
  )
}

fn Mark.widened(self) -> Mark { Mark { ..self, radius: @radius + wash_width } }

// From 1.0 beside the mark, to 0.0 at the edge of its wash. The wash spreads as the mark unfolds.
fn Mark.washing_at(self, place: Vec2, age: F32) -> F32 {
  size = @size(age)
  (at, _) = @locate(place, age)
  past_tip = max(at.x - (size.x - size.y), 0)
  outside = vec2(min(at.x, past_tip), at.y).length() - size.y
  smoothstep(1, 0.4, outside / max(@widened().size(age).y - size.y, 0.01))
}

// Its length and its radius at this age. A line lengthens evenly, and anything else unfolds.
fn Mark.size(self, age: F32) -> Vec2 {
  progress = saturate((age - @born) / @growing_seconds)
  unfolded = 1 - (1 - progress).powi(3)
  share = if @shape == :line { vec2(progress, 1) } else { vec2(unfolded, unfolded) }
  (vec2(@span.length(), @radius) * share).max(vec2(0.01, 0.01))
}

// Half the size of its quad.
fn Mark.reach(self, size: Vec2, scene: Scene) -> Vec2 {
  vec2(0.5, abs(@bend)) * size.x + (size.y + scene.pixel)
}

// Each of the two gusts has to come a whole number of times in a vine's `breeze_seconds`.
fn Mark.heading(self, age: F32) -> Vec2 {
  breeze = sin(age * 1.3 - @base.x * 0.012) + sin(age * 2.3 + @base.y * 0.09) * 0.4
  @span.normalize_or_zero().rotate(direction(breeze * @sway))
}

// `straight` is a place along the mark's heading and across it. Returns where that would be if the
// mark weren't bent, and how far it is from the spine.
fn Mark.unbend(self, straight: Vec2, length: F32) -> (Vec2, F32) {
  along = saturate(straight.x / length)
  at = straight - vec2(0, along * (1 - along) * 4 * @bend * length)
  (at, (at - vec2(along * length, 0)).length())
}

// The same for a place on the paper, at this age.
fn Mark.locate(self, place: Vec2, age: F32) -> (Vec2, F32) {
  (forward, offset) = (@heading(age), place - @base)
  @unbend(vec2(offset.dot(forward), offset.dot(forward.perpendicular())), @size(age).x)
}

// About how far a place on the paper is from the mark at this age. It's 0.0 on the mark.
pub fn Mark.distance_to(self, place: Vec2, age: F32) -> F32 {
  size = @size(age)
  (at, from_spine) = @locate(place, age)
  outside = match @shape {
    :blade if from_spine < size.y => -@outline.distance_inside(at, size)
    :stamen => min((at - vec2(size.x, 0)).length() - size.y, from_spine - thread_radius)
    else => from_spine - size.y
  }

  max(outside, 0)
}

fn Mark.quad(self, age: F32, scene: Scene) -> Quad {
  if age <= @born { return Quad.square(@base, 0) }
  size = @size(age)
  reach = @reach(size, scene)
  forward = @heading(age)
  Quad {
    center: @base + forward * (size.x / 2),
    across: forward * reach.x,
    down: forward.perpendicular() * reach.y,
  }
}

fn Mark.color_at(self, uv: Vec2, age: F32, scene: Scene) -> Rgba {
  size = @size(age)
  straight = (uv * 2 - 1) * @reach(size, scene) + vec2(size.x / 2, 0)
  (at, from_spine) = @unbend(straight, size.x)
  match @shape {
    :line | :dot => @color.with_alpha(scene.coverage(size.y - from_spine) * saturate(size.y * 2))
    :ripple => {
      ring = scene.coverage(size.y - from_spine) * (from_spine / size.y).powi(3)
      @color.with_alpha(ring * saturate(1 - (age - @born) / @growing_seconds))
    }
    :blade => @blade_color(at, size, scene)
    :stamen => {
      bead = scene.coverage(size.y - (at - vec2(size.x, 0)).length())
      @color.mix(@tip_color, bead).with_alpha(max(bead, scene.coverage(thread_radius - from_spine)))
    }
  }
}

// The wash darkens along the middle vein, and where it has dried at the edge.
fn Mark.blade_color(self, at: Vec2, size: Vec2, scene: Scene) -> Rgba {
  inside = @outline.distance_inside(at, size)
  unit = at / size
  streaks = noise(vec2(unit.x * 2, unit.y / (abs(unit.x) + 0.3) * 3) + @span) - 0.5
  wash = @color.mix(@tip_color, smoothstep(0, 0.85, unit.x - @tip_from + streaks * 0.3))
  pooled = smoothstep(1.6, 0.2, inside) * 0.5 + smoothstep(0.9, 0, abs(at.y)) * 0.25
  wash.mix(@color.min(@tip_color) * 0.5, pooled).with_alpha(scene.coverage(inside) * 0.97)
}

// This is positive inside a blade that runs from x = 0.0 to 1.0, and from y = -1.0 to 1.0.
fn Outline.fullness(self, unit: Vec2) -> F32 {
  along = unit.x * (1 + @notch * exp(abs(unit.y) * -5))
  skewed = (abs(along) + 0.0001).pow(@skew).copysign(along)
  4 * skewed * (1 - skewed) - (abs(unit.y) + 0.0001).pow(@roundness)
}

// Dividing the fullness by its slope gives the distance to the edge, near enough.
fn Outline.distance_inside(self, at: Vec2, size: Vec2) -> F32 {
  here = @fullness(at / size)
  slope = vec2(@fullness((at + vec2(0.1, 0)) / size), @fullness((at + vec2(0, 0.1)) / size)) - here
  here / max(slope.length() * 10, 0.001)
}
