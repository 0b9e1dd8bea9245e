import ../world { World }

// A skein crosses 2,300 in 70 seconds, and each goose strays from its place by up to 4.
test "after 37 hours on one sheet, the geese fly as fast as ever" {
  frames_a_second = each(144, 120, 60)
  var world = World.opening(7, 1.6)
  world.pour_somewhere()
  world.advance(37 * 3600)
  start = geese(world.sheet)[0].base
  for _ in 0..frames_a_second * 10 { world.advance(1 / F32(frames_a_second)) }
  expect (geese(world.sheet)[0].base.x - start.x).is_near(328.6, 8)
}
