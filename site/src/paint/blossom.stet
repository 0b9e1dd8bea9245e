// A vine's flowers: the blossom at its top, and the florets on the way up.
import math { tau }
import shading { Rgb, Vec2, direction, mix, srgb, vec2 }
import ../palette { Palette }
import ../rules/route { Route }
import ../species { Species }
import ../vine { Floret, Vine, age_at, blooming_age, gene }
import ./brush { Mark, Outline, Shape }

const stalk_lines = 10
const cream = srgb(0xfff7e6)

// `facing` points away from its stalk, and `born` is the vine's age when it starts to open.
data Flower {
  route: Route,
  species: Species,
  center: Vec2,
  facing: Vec2,
  radius: F32,
  color: Rgb,
  inner_color: Rgb,
  pollen: Rgb,
  born: F32,
}

fn Flower.new(vine: Vine, palette: Palette) -> Flower {
  choice = (gene(vine.route, 1) * 3).to_int_clamped(0, 2)
  Flower {
    route: vine.route,
    species: vine.species(),
    center: vine.crown,
    facing: (
      (vine.crown - vine.board.spout).normalize_or_zero() + vec2(0, -1.1)
    ).normalize_or_zero(),
    radius: vine.radius(),
    color: palette.petals[choice],
    inner_color: palette.petals[(choice + 1) % 3],
    pollen: palette.pollen,
    born: blooming_age,
  }
}

spec fn count_of(painted: [Mark], shape: Shape) -> Int {
  painted.count(mark => mark.shape == shape)
}

// The innermost ring has the species' own number of petals, and each one outside it has one more.
spec fn petals_in(rings: Int, species: Species) -> Int {
  if rings <= 0 { 0 } else { petals_in(rings - 1, species) + species.petals + rings - 1 }
}

pub fn marks(vine: Vine, palette: Palette) -> List<Mark> {
  // A plume is one blade and one bead.
  spec earned = vine.splendor()
  claim count_of(result, :stamen) == earned.stamens + earned.plumes
  claim count_of(result, :blade) == petals_in(earned.rings, vine.species()) + earned.plumes

  (flower, splendor) = (Flower(vine, palette), vine.splendor())
  var all = flower.plumes(splendor.plumes)

  // A cup's stamens rise from behind its petals.
  if flower.species.is_cupped { all += flower.stamens(splendor.stamens) }
  for ring in 0..splendor.rings {
    invariant count_of(all, :blade) + petals_in(splendor.rings - ring, flower.species)
      == petals_in(splendor.rings, flower.species) + splendor.plumes
    invariant count_of(all, :stamen)
      == splendor.plumes + (if flower.species.is_cupped { splendor.stamens } else { 0 })

    all += flower.ring(ring, splendor.rings)
  }

  if not flower.species.is_cupped { all += flower.stamens(splendor.stamens) }
  all + [flower.heart()]
}

// The route ends at the top peg, where all of a hill's vines meet. From there each has a stalk of
// its own, which curves away to its blossom.
pub fn stalk(vine: Vine, palette: Palette) -> List<Mark> {
  flower = Flower(vine, palette)
  (start, end) = (vine.place(0), flower.base())
  elbow = start.mix(end, 0.3) + vec2(0, -0.35) * (end - start).length()
  points = List.filled_by(stalk_lines + 1, number => {
    t = F32(number) / stalk_lines
    (start.mix(elbow, t).mix(elbow.mix(end, t), t), mix(age_at(0), blooming_age, t))
  })

  List.filled_by(stalk_lines, number => {
    ((from, born), (to, done)) = (points[number], points[number + 1])
    brush.line(from, to, 0.8, palette.stem, born, done)
  })
}

pub fn florets(vine: Vine, palette: Palette) -> List<Mark> {
  vine.florets().flat_map(floret => floret_marks(vine, floret, palette))
}

pub fn floret_marks(vine: Vine, floret: Floret, palette: Palette) -> List<Mark> {
  Floret { center, facing, radius, born } = floret
  flower = Flower { ..Flower(vine, palette), center, facing, radius, born }
  flower.ring(0, 1) + [flower.heart()]
}

// Where its petals meet.
fn Flower.base(self) -> Vec2 {
  if @species.is_cupped { @center - @facing * (@radius * 0.55) } else { @center }
}

fn Flower.petal_length(self) -> F32 {
  if @species.is_cupped { @radius * 1.4 } else { @radius }
}

// A mark that points out from the base. As `turn` goes from -1.0 to 1.0, it goes all the way round
// an open flower, or from one side of a cup to the other.
fn Flower.ray(self, turn: F32, length: F32) -> Mark {
  (angle, bend) = if @species.is_cupped {
    (turn * (0.85 + @radius * 0.009), @species.bend * turn * 1.3)
  } else {
    (turn * tau / 2, @species.bend)
  }

  Mark {
    shape: :blade,
    base: @base(),
    span: @facing.rotate(direction(angle)) * length,
    radius: length * @species.width,
    color: @color.mix(cream, 0.85),
    tip_color: @color,
    born: @born,
    growing_seconds: 1.8,
    outline: Outline { skew: @species.skew, roundness: @species.roundness, notch: @species.notch },
    bend,
    sway: 0.06,
  }
}

// So many turns, evenly spaced, with the middle ones last so that they're painted on top.
fn fan(count: Size) -> List<F32> {
  List
    .filled_by(count, number => F32(2 * number + 1) / F32(count) - 1)
    .sorted_by(turn => -turn.abs())
}

// Each ring is smaller than the one outside it, and has its petals in that one's gaps.
fn Flower.ring(self, ring: Size, ring_count: Size) -> List<Mark> {
  proved require ring < ring_count

  claim count_of(result, :blade) == @species.petals + ring_count - 1 - ring
  claim count_of(result, :stamen) == 0

  inward = F32(ring) / F32(ring_count)
  count = @species.petals + (ring_count - 1 - ring)
  stagger = if @species.is_cupped { 0 } else { F32(ring) * 0.76 }
  var petals = List<Mark>()
  for number, turn in fan(count) {
    quirk = gene(@route, 1000 + ring * 50 + number)
    length = @petal_length() * (1 - inward * 0.78) * (0.88 + quirk * 0.2)
    petal = @ray(turn + stagger + (quirk - 0.5) * 0.05, length)
    petals.push(Mark {
      ..if ring_count == 1 {
        petal
      } else {
        shaded(petal, @color.mix(@inner_color, inward * inward))
      },
      radius: petal.radius * (F32(@species.petals) / F32(count)).sqrt(),
      born: @born + inward * 1.5 + quirk * 0.4,
    })
  }

  petals
}

// A double flower's petals are deep in its folds and pale at their tips, which sets each one off
// from those behind it.
fn shaded(petal: Mark, color: Rgb) -> Mark {
  Mark { ..petal, color: color * 0.9, tip_color: color.mix(cream, 0.92), tip_from: 0.42 }
}

fn Flower.stamens(self, count: Size) -> List<Mark> {
  claim count_of(result, :blade) == 0 and count_of(result, :stamen) == count

  (spread, reach): (F32, F32) = if @species.is_cupped { (0.6, 1.65) } else { (1, 0.4) }
  var threads = List<Mark>()
  for number, turn in fan(count) {
    threads.push(Mark {
      ..@ray(turn * spread, @radius * (reach - gene(@route, 400 + number) * 0.2)),
      shape: :stamen,
      radius: 1.2 + @radius * 0.014,
      color: @color * 0.45,
      tip_color: @pollen,
      born: @born + 1.2,
    })
  }

  threads
}

// Long curling quills, each with a spot of color at its end, as a peacock has.
fn Flower.plumes(self, count: Size) -> List<Mark> {
  claim count_of(result, :blade) == count and count_of(result, :stamen) == count

  var quills = List<Mark>()
  for number, turn in fan(count) {
    invariant count_of(quills, :blade) == number and count_of(quills, :stamen) == number

    quirk = gene(@route, 500 + number)
    quill = Mark {
      ..@ray(turn, @petal_length() + @radius * (0.22 + quirk * 0.5)),
      born: @born + 1.5 + quirk,
      bend: if @species.is_cupped { turn * -0.2 } else { 0.14 },
      sway: 0.09,
    }

    quills.push(Mark {
      ..quill,
      radius: 1 + @radius * 0.035,
      color: @color,
      tip_color: @pollen,
      tip_from: 0.45,
      outline: Outline { skew: 4.5, roundness: 1.2 },
    })

    quills.push(Mark {
      ..quill,
      shape: :stamen,
      radius: 2.4,
      color: @color,
      tip_color: @inner_color,
    })
  }

  quills
}

fn Flower.heart(self) -> Mark { brush.dot(@base(), 1 + @radius * 0.08, @pollen, @born) }
