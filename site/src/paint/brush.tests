import shading { transparent }

// What the shader paints for a mark at this place on the paper.
pub fn paint_at(mark: Mark, at: Vec2, age: F32, scene: Scene) -> Rgba {
  quad = mark.quad(age, scene)
  offset = at - quad.center
  within = vec2(
    offset.dot(quad.across) / quad.across.length_squared(),
    offset.dot(quad.down) / quad.down.length_squared(),
  )

  is_in_quad = abs(within.x) <= 1 and abs(within.y) <= 1
  if is_in_quad { mark.color_at((within + 1) / 2, age, scene) } else { transparent }
}

// How much of the sun the shader washes away for a mark, at this place on the paper.
pub fn washing_at(mark: Mark, at: Vec2, age: F32) -> F32 {
  if age > mark.born { mark.washing_at(at, age) } else { 0 }
}

pub fn alpha_at(mark: Mark, at: Vec2, age: F32, scene: Scene) -> F32 {
  paint_at(mark, at, age, scene).a
}

// Where the shader puts the far end of a mark's quad.
pub fn tip_of(mark: Mark, age: F32, scene: Scene) -> Vec2 {
  quad = mark.quad(age, scene)
  quad.center + quad.across
}
