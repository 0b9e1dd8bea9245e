import ./rules/route { Route }
import ./story { Story }

test "a flower chimes as it opens, and a still or a fresh sheet is silent" {
  still = Status { peas: 4000, flowers: 3 }
  expect notes_between(still, Status { ..still, flowers: 4 }).size == 1
  expect notes_between(still, still).is_empty() and notes_between(still, Status {}).is_empty()
}

fn replaying(bits: u32, bounces: Int) -> Status {
  Status { story: Story { species: :plum, route: Route { bits }, bounces } }
}

test "a replay's tune rises to the right, and falls to the left" {
  expect notes_between(replaying(0xff, 7), replaying(0xff, 8)).map(note => note.hertz) == [880.0]
  expect notes_between(replaying(0, 11), replaying(0, 12)).map(note => note.hertz) == [220.0]
  expect notes_between(replaying(0, 12), replaying(0, 12)).is_empty()
}

test "closing the album on an easel that has more flowers is silent" {
  expect notes_between(Status { showing: :empty_album }, Status { peas: 4000, flowers: 3 })
    .is_empty()
}
