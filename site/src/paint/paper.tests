import random

// It's followed through two whole loops, and twice past the join in its band.
test "a cloud drifts on for hours, with no jump and no seam" {
  speed: F32 = each(0.008, 0.03, 0.05)
  var rng = random.new(1)
  var sheet = Sheet.new(edit rng, :spring, 1.6)
  origin = vec2(800, 200)
  for _ in 0..7300 * 4 {
    earlier = Scene(sheet, 1)
    sheet.advance(0.25)
    later = Scene(sheet, 1)
    for at in [vec2(0, 0), vec2(2, 3), vec2(8, 14)] {
      was = earlier.cloud(at, speed, origin)
      expect later.cloud(at + vec2(speed / 4, 0), speed, origin).is_near(was, 0.001)
      expect later.cloud(at, speed, origin).is_near(was, speed)
    }
  }
}
