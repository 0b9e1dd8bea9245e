import ./picking { flower_at }

// Gives a hill a vine that none of its peas earned, which only a test can do.
fn Sheet.plant(edit self, hill: Size, route: Route) {
  plant(edit @vines, hill, @hills[hill], [route], @paper())
}

test "a sheet's peas are its generator's draws, even where that leaves a hill with no flower" {
  var bare_hills = [0; 3]
  for seed in 0..30 {
    var rng = random.new(seed)
    var sheet = Sheet.new(edit rng, :spring, 1.6)
    var twin_rng = copy sheet.rngs[0]
    for number in 0..3 {
      expect sheet.pour(Board { spout: vec2(800, 200), ground: 700, pitch: 30 }, 0) == number
      draws = List.filled_by(2000, _ => u32(twin_rng.below(268_435_456)))
      expect sheet.hills[number].pour.routes.map(route => route.bits) == draws
      if draws.all(bits => 5 < bits.count_ones() < 23) { bare_hills[number] += 1 }
    }
  }

  expect bare_hills.all(count => count > 0)
}

test "each hill's vines are its odd peas, when several pour at once" {
  var rng = random.new(each(0..4))
  var sheet = Sheet.new(edit rng, :spring, 1.6)
  for number in 0..6 {
    _ = sheet.pour(Board { spout: vec2(F32(number) * 200 + 100, 200), ground: 700, pitch: 30 }, 0)
    sheet.advance(0.7)
  }

  for _ in 0..20 { sheet.advance(0.7) }
  expect sheet.vines.size > 0
  for number, hill in sheet.hills {
    own = sheet.vines.filter(vine => vine.hill == number)
    expect own.map(vine => vine.route) == hill.pour.routes.filter(route => route.stray() >= 9)
    expect own.all(vine => vine.board == hill.board)
  }
}

// The claims would all hold of a sheet whose peas never came down.
test "on a full sheet every pea lands, and every odd one flowers" {
  var rng = random.new(1)
  var sheet = Sheet.new(edit rng, :spring, 1.6)
  for _ in 0..24 {
    _ = sheet.pour(Board { spout: vec2(800, 200), ground: 700, pitch: 30 }, 0)
  }

  for _ in 0..20 { sheet.advance(1) }
  expect sheet.hills.sum(hill => hill.pour.landed) == 48_000
  expect sheet.vines.count(vine => vine.is_in_bloom())
    == sheet.hills.sum(hill => hill.pour.routes.count(route => route.stray() >= 9))
}

test "the whole sheet stays in view when the window changes shape" {
  var rng = random.new(1)
  sheet = Sheet.new(edit rng, :spring, 1)
  expect sheet.view(2) == Camera2d { top_left: vec2(-632.5, 0), size: vec2(2530, 1265) }
  expect sheet.view(0.5) == Camera2d { top_left: vec2(0, -885.5), size: vec2(1265, 2530) }
}

test "blossoms that share a spout in the corner all find room on the sheet" {
  var rng = random.new(1)
  var sheet = Sheet.new(edit rng, :spring, 1.6)
  _ = sheet.pour(Board { spout: vec2(20, 125), ground: 700, pitch: 30 }, 0)
  for bits in [u32(0b111), 0b11111, 0b1111, 0b111110, 0b1111100] { sheet.plant(0, Route { bits }) }
  for number, vine in sheet.vines {
    expect vine.crown.x > vine.radius() and vine.crown.y > vine.radius()
    expect vine.crown.x - vine.radius() >= 390 or vine.crown.y - vine.radius() >= 110
    for other in sheet.vines[..number] {
      expect (other.crown - vine.crown).length() > other.radius() + vine.radius()
    }
  }
}

test "a floret that's behind a nearer hill can't be touched" {
  var rng = random.new(1)
  var sheet = Sheet.new(edit rng, :spring, 1.6)
  _ = sheet.pour(Board { spout: vec2(800, 200), ground: 800, pitch: 30 }, 0)
  sheet.plant(0, Route { bits: 0b1 })
  sheet.advance(20)
  lowest = sheet.vines[0].florets()[21].center
  expect flower_at(sheet, lowest) == 0

  _ = sheet.pour(Board { spout: vec2(lowest.x, 200), ground: 850, pitch: 30 }, 0)
  sheet.advance(20)
  expect flower_at(sheet, lowest) is none
}
