// The paper, and the sky that's washed over it before any pea falls.
import shading { Rgb, Vec2, exp, gray, mix, modulo, noise, smoothstep, vec2 }
import ../palette { Palette }
import ../sheet { Sheet }

const sun_radius: F32 = 84

// A shader's F32s can't follow a clock for long, so the clouds come round again after this.
const cloud_loop_seconds = 3600

// What every shader knows about the picture. `pixel` is the size of one on the paper. A sheet
// starts bare, and its sky soaks in as `dawning` goes from 0.0 to 1.0.
pub data Scene {
  palette: Palette,
  size: Vec2,
  sun: Vec2,
  pixel: F32,
  dawning: F32 = 1,
  seconds_into_loop: F32 = 0,
}

pub fn Scene.new(sheet: Sheet, pixel: F32) -> Scene {
  Scene {
    palette: sheet.season.palette(),
    size: sheet.size,
    sun: sheet.sun,
    pixel,
    dawning: smoothstep(0, 1.5, F32(sheet.age)),
    seconds_into_loop: F32(sheet.age.floor_mod(cloud_loop_seconds)),
  }
}

// How much of a pixel is covered by a shape, if its center is this far inside the shape's edge.
pub fn Scene.coverage(self, inside: F32) -> F32 { smoothstep(-0.7, 0.7, inside / @pixel) }

// Ink filters the light, so twice as much of it tints the paper twice over. A pale ink on dark
// paper stops near its own color, or it would burn out to white.
pub fn Scene.soak(self, ink: Rgb, density: F32) -> Rgb {
  tinted = @palette.paper * (ink / @palette.paper).map(share => share.pow(density))
  tinted.min(@palette.paper.max(ink * 1.15))
}

// The unevenness of a wash, from 0.0 to 1.0. Each finer layer is turned, to hide the noise's grid.
pub fn mottle(at: Vec2) -> F32 {
  noise(at) * 0.55
    + noise(at.rotate(vec2(1.9, 1.1))) * 0.3
    + noise(at.rotate(vec2(2.2, 4.7))) * 0.15
}

// A mottle that drifts to the right for good, by `speed` each second. It's cut from around `origin`
// as a long band, whose end fades into its beginning.
pub fn Scene.cloud(self, at: Vec2, speed: F32, origin: Vec2) -> F32 {
  length = speed * cloud_loop_seconds
  along = modulo(at.x - @seconds_into_loop * speed + length / 2, length) - length / 2
  here = mottle(origin + vec2(along, at.y))
  overlap = smoothstep(-1, 0, along - length / 2)
  if overlap == 0 { return here }
  mix(here, mottle(origin + vec2(along - length, at.y)), overlap)
}

pub fn Scene.sky(self, at: Vec2) -> Rgb {
  @palette.paper.mix(@sunless_sky(at).mix(@palette.disc, @sun_at(at)), @dawning)
}

// The sky as it is where the disc has been washed away. Only its halo is left.
pub fn Scene.washed_sky(self, at: Vec2) -> Rgb {
  @palette.paper.mix(@sunless_sky(at).mix(@palette.disc, @halo_at(at)), @dawning)
}

// Whether any of the disc is within this distance of a place.
pub fn Scene.is_sun_near(self, at: Vec2, distance: F32) -> Bool {
  (at - @sun).length() < sun_radius * 1.1 + distance
}

pub fn Scene.sunless_sky(self, at: Vec2) -> Rgb {
  cloud = @cloud(at * vec2(0.0016, 0.007), 0.008, @sun)
  wash = smoothstep(0.75, -0.15, at.y / @size.y + (cloud - 0.5) * 0.7)
  @palette.paper.mix(@palette.sky, wash * 0.85)
}

fn Scene.halo_at(self, at: Vec2) -> F32 {
  exp((at - @sun).length() / sun_radius * -1.2) * 0.16 * @palette.glaze.sqrt()
}

// Pigment gathers at the rim of the disc as it dries, and a cloud thins it.
fn Scene.sun_at(self, at: Vec2) -> F32 {
  (from_sun, halo) = ((at - @sun).length() / sun_radius, @halo_at(at))
  if from_sun > 1.1 { return halo }

  inside = (1 - from_sun) * sun_radius + noise(at * 0.07)
  cloud = @cloud(at * vec2(0.008, 0.035), 0.03, Vec2.zero())
  halo + @coverage(inside) * (
    0.5 + smoothstep(0.7, 0.3, cloud) * 0.26 + smoothstep(5, 0, inside) * 0.1
  )
}

// How thick the mist is that rises to clear a picture away, as `progress` goes from 0.0 to 1.0.
pub fn rising_mist(at: Vec2, uv: Vec2, progress: F32) -> F32 {
  lateness = (1 - uv.y) * 0.55 + mottle(at * vec2(0.002, 0.007) - vec2(progress * 0.5, 0)) * 0.45
  smoothstep(0, 0.25, progress * 1.25 - lateness)
}

// The tooth of the paper and its yellowed edges, which tint everything that's painted on it. `uv`
// runs from (0, 0) to (1, 1) across the window.
pub fn grain(at: Vec2, uv: Vec2) -> Rgb {
  tooth = noise(at.rotate(vec2(0.42, 0.23))) * 0.05 + noise(at * vec2(0.03, 0.45)) * 0.02
  gray(1 - tooth) - Rgb { r: 0.3, g: 0.38, b: 0.52 } * (uv - 0.5).length_squared().powi(2)
}
