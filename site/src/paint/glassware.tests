// What the shader paints for a funnel at this place on the paper.
pub fn paint_at(funnel: Funnel, at: Vec2, scene: Scene) -> Rgba { color_at(funnel, at, scene) }
