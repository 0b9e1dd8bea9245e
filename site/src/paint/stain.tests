import random
import shading { black, transparent }
import ../board { Board }
import ../palette { Season }

// What the shader paints at this place on the paper.
pub fn paint_at(stain: Stain, at: Vec2, scene: Scene) -> Rgba {
  stain.color_at(at, scene) else transparent
}

// The ink creeps by up to 1.5 and bleeds by up to 4, on paper that's 1,000 high.
test "the ink's edge is within 6 of the outline, all along the hill" {
  var rng = random.new(each(0..4))
  var hill = Hill.new(edit rng, Board { spout: vec2(800, 100), ground: 740, pitch: 32 }, black)
  hill.advance(each(7, 20))
  palette = each(Season.spring, :night).palette()
  scene = Scene { palette, size: vec2(1600, 1000), sun: vec2(300, 200), pixel: 0.1 }
  (stain, ridge) = (Stain(hill, each(0, 1)), Ridge(hill))
  for column in 336..=1264 {
    x = F32(column)
    height = ridge.height_at(x)
    expect (stain.color_at(vec2(x, 740 - height - 6), scene)?.a else 0) == 0

    inside = stain.color_at(vec2(x, 740 - height + 6), scene)?.a else 0
    if height == 0 { expect inside == 0 }
    if height >= 1 { expect inside > 0.2 }
    if height >= 12 { expect inside > 0.9 }
  }
}
