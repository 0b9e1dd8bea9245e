import shading { black }
import ../board { Board }
import ../palette { Season }
import ./paper { Scene }

const sample = Board { spout: vec2(800, 200), ground: 715, pitch: 30 }

test "a blossom has all that its splendor promises, and grows at its crown" {
  slot = each(0..=5)
  route = Route { bits: ((u32(1) << slot) - 1) << each(0..8) }
  vine = Vine { hill: 0, board: sample, ink: black, route, crown: vec2(830, 150) }
  painted = marks(vine, Season.spring.palette())
  splendor = vine.splendor()
  petals = painted.count(mark => mark.shape == :blade) - splendor.plumes
  expect petals >= splendor.rings * vine.species().petals
  expect painted.count(mark => mark.shape == :stamen) == splendor.stamens + splendor.plumes
  expect painted.all(mark => (mark.base - vine.crown).length() < vine.radius() * 0.6)
  expect florets(vine, Season.spring.palette()).count(mark => mark.shape == :dot)
    == splendor.florets
}

// A vine of this species whose pea went right so many times, if any of a few such routes gives one.
fn vine_in(slot: Int, species: Species) -> Vine? {
  vines = List.filled_by(28, turn => {
    var bits: u32 = 0
    for right in 0..slot { bits = bits | (u32(1) << ((right * 5 + turn) % 28)) }
    Vine { hill: 0, board: sample, ink: black, route: Route { bits }, crown: vec2(830, 150) }
  })

  vines.first_where(vine => vine.species() == species)
}

// From the end slots inward: the radius, and then the rings, stamens, plumes and florets.
const wanted = [
  (122, 12, 64, 64, 27),
  (104, 9, 48, 50, 22),
  (86, 7, 36, 36, 17),
  (68, 5, 24, 23, 11),
  (48, 3, 15, 11, 5),
  (30, 1, 7, 0, 1),
]

test "each odd slot, on either side, has its own blossom painted at its own size" {
  from_end = each(0..=5)
  slot = each(from_end, 28 - from_end)
  (radius, rings, stamens, plumes, floret_count) = wanted[from_end]
  vines = Species.all.filter_map(species => vine_in(slot, species))
  expect vines.size >= if from_end == 0 { 1 } else { 6 }

  for vine in vines {
    painted = marks(vine, Season.spring.palette())
    expect painted.count(mark => mark.shape == :stamen) == stamens + plumes
    expect painted.all(mark => mark.radius > 1 and mark.born < blooming_age + 3)

    // The plumes are painted first, and then the rings from the outside in.
    blades = painted.filter(mark => mark.shape == :blade).map(mark => mark.span.length())
    full = F32(radius) * (if vine.species().is_cupped { 1.4 } else { 1 })
    expect blades[..plumes].all(length => length > full * 1.1)

    var start = plumes
    for ring in 0..rings {
      end = start + vine.species().petals + (rings - 1 - ring)
      usual = full * (1 - 0.78 * F32(ring) / F32(rings))
      expect blades[start..end].all(length => 0.87 < length / usual < 1.09)
      start = end
    }

    expect start == blades.size

    hearts = florets(vine, Season.spring.palette()).filter(mark => mark.shape == :dot)
    expect hearts.size == floret_count
    for number, heart in hearts {
      expect hearts[..number].all(other => (other.base - heart.base).length() > 1)
    }
  }
}

// How much paper an open blossom covers, found by painting a grid of places.
fn area_of(vine: Vine) -> F32 {
  palette = Season.spring.palette()
  scene = Scene { palette, size: vec2(1600, 1000), sun: vec2(300, 200), pixel: 0.1 }
  (painted, step) = (marks(vine, palette), vine.radius() / 10)
  var area: F32 = 0
  for x in -25..25 {
    for y in -25..25 {
      at = vine.crown + vec2(F32(x), F32(y)) * step
      if painted.any(mark => brush.alpha_at(mark, at, 20, scene) > 0.5) { area += step * step }
    }
  }

  area
}

test "whatever their species, a rarer blossom covers more paper, with more marks" {
  slot = each(1..=5)
  likelier = Species.all.filter_map(species => vine_in(slot, species))
  largest = likelier.map(area_of).max() else panic("each slot has a vine")
  for vine in Species.all.filter_map(species => vine_in(slot - 1, species)) {
    expect area_of(vine) > largest * 1.1
    count = marks(vine, Season.spring.palette()).size
    expect likelier.all(other => marks(other, Season.spring.palette()).size < count)
  }
}
