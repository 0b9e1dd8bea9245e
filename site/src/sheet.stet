// One sheet of paper, and the hills that have been poured on it.
import random { Rng }
import shading { Camera2d, Vec2, clamp, direction, mix, saturate, sqrt, vec2 }
import ./board { Board }
import ./hill { Hill }
import ./palette { InkId, Season }
import ./ridge { Ridge }
import ./rules/route { Route, rows }
import ./vine { Vine }

// Each hill costs the GPU some time in every frame.
pub const most_hills = 24

// About how much of the top left corner the page writes on.
const title_size = vec2(390, 110)

// Turning by this much each time spreads places evenly around a point.
const golden_angle: F32 = 2.4

// The hills are in the order that they were begun, and the vines in the order that they sprouted.
pub type Sheet {
  pub readonly season: Season,
  pub readonly size: Vec2,
  pub readonly sun: Vec2,
  pub readonly hills: List<Hill> = [],
  pub readonly vines: List<Vine> = [],
  pub readonly age: F32 = 0,
  rng: Rng,
}

// A sheet is cut to the window's shape, within reason, and always has the same area.
pub fn Sheet.new(edit rng: Rng, season: Season, aspect: F32) -> Sheet {
  stretch = sqrt(clamp(aspect, 0.4, 3))
  size = vec2(stretch, 1 / stretch) * 1265
  sun = vec2(0.15 + F32(rng.float()) * 0.7, 0.17 + F32(rng.float()) * 0.12) * size
  Sheet { season, size, sun, rng: random.new(rng.next()) }
}

// If the window changes shape, it shows the whole sheet, with more paper above it or beside it.
pub fn Sheet.view(self, aspect: F32) -> Camera2d {
  size = vec2(aspect, 1) * max(@size.y, @size.x / aspect)
  Camera2d { top_left: (@size - size) * vec2(0.5, 1), size }
}

// The composer leaves this much room above its funnels, for their flowers and the page's title.
pub fn Sheet.headroom(self) -> F32 { max(@size.y * 0.21 - 65, 125) }

// The y of the ground, as `nearness` goes from 0.0 for the farthest hills to 1.0 for the nearest.
pub fn Sheet.ground_at(self, nearness: F32) -> F32 {
  mix(min(@size.y * 0.68, @headroom() + @usual_fall() * 1.1), @size.y * 0.97, nearness)
}

pub fn Sheet.nearness(self, board: Board) -> F32 {
  saturate((board.ground - @ground_at(0)) / (@ground_at(1) - @ground_at(0)))
}

// A tall sheet has steep hills, as a hanging scroll does.
pub fn Sheet.usual_fall(self) -> F32 { min(@size.y * 0.54, 660) }
pub fn Sheet.usual_pitch(self) -> F32 { min(16 + @size.x / 68, 44) }

fn numbers(count: Size) -> List<Size> { List.filled_by(count, number => number) }

// The numbers of the vines that are in bloom.
pub fn Sheet.luckiest_first(self) -> List<Size> {
  open = numbers(@vines.size).filter(number => @vines[number].is_in_bloom())
  open.sorted_by(number => -@vines[number].route.stray())
}

// The hills' numbers, in the order that they cover each other.
pub fn Sheet.far_to_near(self) -> List<Size> {
  numbers(@hills.size).sorted_by(number => @hills[number].board.ground)
}

pub fn Sheet.is_full(self) -> Bool { @hills.size >= most_hills }

// Whether every pea has landed, and every blossom has opened.
pub fn Sheet.is_still(self) -> Bool {
  @hills.all(hill => hill.pour.is_over()) and @vines.all(vine => vine.is_in_bloom())
}

// Returns the new hill's number, or none if the sheet is full.
pub fn Sheet.pour(edit self, board: Board, ink: InkId, delay: F32 = 0) -> Size? {
  if @is_full() { return none }
  @hills.push(Hill.new(edit @rng, board, @season.palette().inks[ink], delay))
  @hills.size - 1
}

// Time passes for all but the peas.
pub fn Sheet.grow(edit self, seconds: F32) {
  @age += seconds
  for edit vine in @vines { vine.age += seconds }
}

pub fn Sheet.advance(edit self, seconds: F32) {
  @grow(seconds)
  for number in 0..@hills.size {
    sprouted = @hills[number].pour.sprouts.size
    @hills[number].advance(seconds)
    for route in copy @hills[number].pour.sprouts[sprouted..] { @plant(number, route) }
  }
}

fn Sheet.plant(edit self, hill: Size, route: Route) {
  board = @hills[hill].board
  vine = Vine { hill, board, ink: @hills[hill].ink, route, crown: board.spout }
  @vines.push(Vine { ..vine, crown: @room_to_flower(vine) })
}

// A blossom would like to carry on past the spout, the way that its vine was leaning. If another is
// there, it searches outward in a spiral, for the first place that's free or else the least
// crowded.
fn Sheet.room_to_flower(self, vine: Vine) -> Vec2 {
  margin = vec2(1, 1) * (vine.reach() * 1.25)
  lean = F32(-vine.route.drift(rows)).sign()
  wish = vine.board.spout + vec2(lean * 0.9, -0.9) * vine.radius()
  places = List.filled_by(800, turn => {
    place = wish + direction(F32(turn) * golden_angle) * vec2(16, 11) * sqrt(F32(turn))
    place.max(margin).min(@size - margin)
  })

  places.min_by(place => @overlap(place, vine.reach())) else panic("the spiral has places")
}

// How far a blossom here would reach into the others, or under the title.
fn Sheet.overlap(self, center: Vec2, reach: F32) -> F32 {
  past_title = center - reach - title_size
  max(-max(past_title.x, past_title.y), 0)
    + @vines.sum(other => max(other.reach() + reach + 3 - (other.crown - center).length(), 0))
}

// The number of the vine that has a flower here. A touch may miss by a little, as fingers do.
pub fn Sheet.flower_at(self, at: Vec2) -> Size? {
  nearest = try numbers(@vines.size).min_by(number => @distance_to_flowers(@vines[number], at))
  if @distance_to_flowers(@vines[nearest], at) < 16 { nearest } else { none }
}

// It's negative inside a flower. One that's unopened, or behind a hill, doesn't count.
fn Sheet.distance_to_flowers(self, vine: Vine, at: Vec2) -> F32 {
  var least = if vine.is_in_bloom() {
    (vine.crown - at).length() - vine.reach()
  } else {
    F32.max_value()
  }

  for floret in vine.florets() {
    distance = (floret.center - at).length() - floret.radius
    if distance < least and vine.age > floret.born and not @hides(vine.board, floret.center) {
      least = distance
    }
  }

  least
}

// Whether a nearer hill covers this place on a board.
fn Sheet.hides(self, board: Board, at: Vec2) -> Bool {
  @hills.any(hill => hill.board.ground > board.ground and Ridge(hill).depth_of(at) > 0)
}
