// A funnel, as it looks at one moment.
import shading { Rgb, Vec2 }

// `level` is how full it is, from 0.0 to 1.0, and `tilt` is in radians.
pub data Funnel { spout: Vec2, ink: Rgb, level: F32 = 1, tilt: F32 = 0, opacity: F32 = 1 }
