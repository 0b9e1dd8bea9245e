fn expect_to_match(picture: Picture, sheet: Sheet) {
  expect picture.layers.size == sheet.hills.size and picture.plants.size == sheet.vines.size
  for number, hill in sheet.hills {
    expect picture.layers[number].peas.items().map(pea => pea.route) == hill.pour.routes
  }

  palette = sheet.season.palette()
  for number, vine in sheet.vines {
    plant = picture.plants[number]
    expect plant.blossom.items() == blossom.marks(vine, palette)
    for mark in foliage.marks(vine, palette) + blossom.florets(vine, palette) {
      expect plant.foliage.items().has(mark)
    }
  }
}

test "the GPU keeps each hill's own peas and each vine's own marks, from sheet to sheet" {
  set_time_limit(2m)
  var world = World.opening(7, 1.6), picture = Picture()
  for serial in 0..2 {
    world.pour_somewhere()
    for _ in 0..5 {
      world.advance(4)
      picture.catch_up(world)
      expect_to_match(picture, world.sheet)
    }

    expect world.serial == serial and world.sheet.vines.size >= 2
    world.give_up_picture()
    for _ in 0..2 { world.advance(4) }
  }
}

test "so it does on a full sheet, whose vines sprout in no order" {
  set_time_limit(5m)
  var world = World.opening(2, 1.6), picture = Picture()
  for _ in 0..30 {
    world.pour_somewhere()
    world.advance(1)
    picture.catch_up(world)
  }

  world.advance(20)
  picture.catch_up(world)
  expect world.sheet.is_full() and world.sheet.vines.size > 30
  expect_to_match(picture, world.sheet)
}

test "so it does when a hill is taken back from among others, and one that's poured again has no rain" {
  set_time_limit(2m)
  var world = World.opening(7, 1.6), picture = Picture()
  world.pour_somewhere()
  for _ in 0..5 { world.advance(4) }
  picture.catch_up(world)
  expect world.sheet.vines.map(vine => vine.hill).has(1) and world.sheet.hills.size == 3

  // No frame comes between these, so the sheet has as many hills as it had.
  world.take_back()
  world.pour_somewhere()
  picture.catch_up(world)
  expect_to_match(picture, world.sheet)
  board = world.sheet.hills[2].board
  expect veil.alpha_at(picture.layers[2].veil, board.place(0.25, 20), board, 1) == 0

  // Two go at once, of which one never had a layer.
  world.pour_somewhere()
  for _ in 0..2 { world.take_back() }
  picture.catch_up(world)
  expect_to_match(picture, world.sheet)

  // The next sheet owes nothing to this one's.
  world.give_up_picture()
  for _ in 0..3 { world.advance(4) }
  for _ in 0..2 {
    world.pour_somewhere()
    picture.catch_up(world)
    world.take_back()
    picture.catch_up(world)
    expect_to_match(picture, world.sheet)
  }
}
