// The viewer's own hills: pouring them, taking them back, and the funnels that are on show.
part of world

pub fn World.pour_somewhere(edit self) {
  claim @sheet.follows(old @sheet)

  if @clearing is not none { return }
  @end_replay()
  (x, y) = @rng.float32_pair()
  @place_funnel(Hand { at: vec2(0.1 + x * 0.8, 0.15 + y * 0.45) * @sheet.size }.board(@sheet))
}

fn World.place_funnel(edit self, board: Board) {
  proved require @clearing is none

  claim if old @sheet.is_full() {
    @authorship.own_hills == old @authorship.own_hills
  } else {
    @authorship.own_hills == old @authorship.own_hills + [old @sheet.hills.size]
  }

  number = @sheet.pour(board, @ink, delay: 0.4) else return
  @sheet.widen_to(board.spout, @gaze.aspect)
  @authorship.add_hill(number)
  @seconds_admired = 0
  @ink = (@ink + 1) % ink_count
}

// ## Taking back

pub fn World.can_take_back(self) -> Bool {
  not @authorship.own_hills.is_empty() and @clearing is none
}

// Whether the viewer's latest hill is all that has gone from the earlier world's sheet.
pub spec fn World.has_taken_back(self, earlier: World) -> Bool {
  earlier.clearing is none
    and earlier.authorship.own_hills.last() is some(latest)
    and @sheet.is_without(earlier.sheet, latest)
    and @authorship.own_hills + [latest] == earlier.authorship.own_hills
}

// Takes away the latest of the viewer's hills. Only the composer's can have come after it, so the
// rest of theirs keep their numbers.
pub fn World.take_back(edit self) {
  claim if old @authorship.own_hills.is_empty() or old @clearing is not none {
    identical(self, old self)
  } else {
    @has_taken_back(old self) and @gaze.replay is none and @holds_viewers_picture()
  }

  claim identical(@seal, old @seal) and @paints_by_itself == old @paints_by_itself

  // The composer and a copy lose no hill by it, and it still counts as one of the viewer's pours.
  claim @composer.begun == old @composer.begun and @authorship.origin == old @authorship.origin
  claim @authorship.pours == old @authorship.pours

  if not @can_take_back() { return }
  number = @authorship.take_latest()
  @ink = @sheet.season.id_of(@sheet.hills[number].ink)
  @gaze.allow_for_taking_back(@sheet, number)
  @composer.allow_for_taking_back(@sheet, number)
  @sheet.take_back(number)
}

// ## Funnels

// The board that the viewer would set up, if they let go now, and how clearly to show it.
pub fn World.preview(self) -> (Board, F32)? {
  if @authorship.is_page() or @sheet.is_full() { return none }
  if @gaze.replay is not none or @flower_under_hand() is not none { return none }
  hand = try @gaze.hand
  (hand.board(@sheet), hand.presence())
}

pub fn World.funnels(self) -> List<Funnel> {
  var funnels = @authorship.own_hills.map(number => {
    hill = @sheet.hills[number]
    Funnel { ..hill.funnel(), opacity: smoothstep(1, 0, hill.age - pour_seconds) }
  })

  if @composer.funnel(@sheet) is some(funnel) { funnels.push(funnel) }
  if @preview() is some((board, presence)) {
    funnels.push(Funnel {
      spout: board.spout,
      ink: @sheet.season.palette().inks[@ink],
      opacity: presence * 0.6,
    })
  }

  funnels.filter(funnel => funnel.opacity > 0)
}
