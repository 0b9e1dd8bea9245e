// Whose a sheet is: where it came from, and which of its hills the viewer has poured.

// A `fresh` sheet began bare. The others came from the album with so many hills, which may be none.
// A `copied` one is on the easel to be painted on, and a `page` is only there to be looked at.
pub type Origin = fresh | copied(hills: Size) | page(hills: Size)

// The number of hills that the sheet came with.
pub fn Origin.hills(self) -> Size {
  match self {
    :fresh => 0
    :copied(hills) | :page(hills) => hills
  }
}

// `own_hills` has the numbers of the viewer's hills that are on the sheet. `pours` also counts
// those that they've taken back.
pub type Authorship {
  pub readonly origin: Origin,
  pub readonly own_hills: List<Size> = [],
  pub readonly pours: Size = 0,
}
  claim @own_hills.size <= @pours
  // The viewer's hills are listed in the order of their pouring, and none came with a copy.
  claim every number in @own_hills { @origin.hills() <= number }
  claim every later in 0..@own_hills.size {
    every earlier in 0..later { @own_hills[earlier] < @own_hills[later] }
  }

pub fn Authorship.new(origin: Origin) -> Authorship { Authorship { origin } }

// A sheet stays the viewer's when they take every hill back, and a copy is theirs from the start.
pub fn Authorship.is_viewers(self) -> Bool { @pours > 0 or @origin is not :fresh }

pub fn Authorship.is_page(self) -> Bool { @origin is :page(_) }

// How many times the viewer has poured a hill or taken one back.
pub fn Authorship.changes(self) -> Int { @pours + (@pours - @own_hills.size) }

pub fn Authorship.add_hill(edit self, number: Size) {
  proved require @origin.hills() <= number and every earlier in @own_hills { earlier < number }

  @own_hills.push(number)
  @pours += 1
}

// Returns the number of the viewer's latest hill, which is no longer theirs.
pub fn Authorship.take_latest(edit self) -> Size {
  proved require not @own_hills.is_empty()

  @own_hills.remove(@own_hills.size - 1)
}
