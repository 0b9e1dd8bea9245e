type AspectTenths = Int where 3 <= it <= 45

test "each hill stands in front of the last, and on the sheet" (seed: u32, tenths: AspectTenths) {
  var rng = random.new(seed)
  sheet = Sheet.new(edit rng, :spring, F32(tenths) / 10)
  plan = Composer.new(edit rng, sheet).plan
  for number, board in plan {
    expect 0 < board.spout.x < sheet.size.x and board.spout.y >= sheet.headroom()
    expect board.height() > 100 and board.ground <= sheet.size.y
    expect number == 0 or board.ground > plan[number - 1].ground
  }
}

test "a whole range is poured, and the color changes for each hill" {
  var rng = random.new(1)
  var sheet = Sheet.new(edit rng, :spring, 1.6)
  var composer = Composer.new(edit rng, sheet)
  for _ in 0..400 {
    sheet.advance(0.5)
    composer.advance(0.5)
    composer.pour_when_ready(edit sheet)
  }

  expect sheet.hills.size == 11 and sheet.hills.all(hill => hill.pour.is_over())
  for number in 1..11 {
    expect sheet.hills[number].ink != sheet.hills[number - 1].ink
  }
}
