import shading { black }
import ../board { Board }
import ../palette { Season }

const sample = Board { spout: vec2(800, 200), ground: 715, pitch: 30 }

test "a blossom has all that its splendor promises, and grows at its crown" {
  slot = each(0..=5)
  route = Route { bits: ((u32(1) << slot) - 1) << each(0..8) }
  vine = Vine { hill: 0, board: sample, ink: black, route, crown: vec2(830, 150) }
  painted = marks(vine, Season.spring.palette())
  splendor = vine.splendor()
  petals = painted.count(mark => mark.shape == :blade) - splendor.plumes
  expect petals >= splendor.rings * vine.species().petals
  expect painted.count(mark => mark.shape == :stamen) == splendor.stamens + splendor.plumes
  expect painted.all(mark => (mark.base - vine.crown).length() < vine.radius() * 0.6)
  expect florets(vine, Season.spring.palette()).count(mark => mark.shape == :dot)
    == splendor.florets
}
