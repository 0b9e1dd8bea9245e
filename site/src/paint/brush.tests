// How opaque the shader paints a mark at this place on the paper.
pub fn alpha_at(mark: Mark, at: Vec2, age: F32, scene: Scene) -> F32 {
  quad = mark.quad(age, scene)
  offset = at - quad.center
  within = vec2(
    offset.dot(quad.across) / quad.across.length_squared(),
    offset.dot(quad.down) / quad.down.length_squared(),
  )

  is_in_quad = abs(within.x) <= 1 and abs(within.y) <= 1
  if is_in_quad { mark.color_at((within + 1) / 2, age, scene).a } else { 0 }
}

// Where the shader puts the far end of a mark's quad.
pub fn tip_of(mark: Mark, age: F32, scene: Scene) -> Vec2 {
  quad = mark.quad(age, scene)
  quad.center + quad.across
}
