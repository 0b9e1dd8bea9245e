import random
import shading { black, vec2 }

fn sample() -> Hill {
  var rng = random.new(1)
  Hill.new(edit rng, Board { spout: vec2(800, 200), ground: 715, pitch: 30 }, black)
}

test "a pea joins the heap when it has fallen all the way, and not before" {
  var hill = sample()
  hill.advance(3.3)
  expect hill.pour.landed == 0
  hill.advance(0.2)
  expect hill.pour.landed == 1
  hill.advance(pour_seconds)
  expect hill.pour.landed == 2000
}

test "the frame rate makes no difference to the heap" {
  var smooth = sample(), jerky = sample()
  for _ in 0..512 { smooth.advance(1.0 / 64) }
  jerky.advance(8)
  expect smooth.pour == jerky.pour and 0 < smooth.pour.landed < 2000
}
