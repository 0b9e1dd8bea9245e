// How a sheet leaves the easel: under the mist, or for the copy of a page.
part of world

// Whether the viewer would have to be asked before the sheet was cleared.
pub fn World.holds_viewers_picture(self) -> Bool { @authorship.is_viewers() and @clearing is none }

// Raises the mist, but not over the viewer's picture.
pub fn World.clear(edit self) {
  claim if old @clearing is none
      and (old @sheet.hills.size > old @composer.begun
        or old @authorship.pours > 0
        or old @authorship.origin is not :fresh) {
    identical(self, old self)
  } else {
    @clearing is not none
  }

  if @clearing is not none or @authorship.is_viewers() { return }
  @end_replay()
  @clearing = 0
}

// The viewer has agreed to lose their picture.
pub fn World.give_up_picture(edit self) {
  claim @clearing is not none

  if @clearing is not none { return }
  @end_replay()
  (@has_consent, @clearing) = (true, 0)
}

fn World.begin_sheet(edit self) {
  proved require @gaze.replay is none

  claim Sheet.new.calls.size == 1
  claim never uses Sheet.pour

  @sheet = Sheet.new(edit @rng, @sheet.season.next(), @gaze.aspect)
  @serial += 1
  @composer = Composer.new(edit @rng, @sheet)
  @gaze.turn_to(@sheet)
  @authorship = Authorship(:fresh)
  @has_consent = false
  (@seal, @clearing, @seconds_admired) = (0, none, 0)
}

// Puts a copy of a page in the sheet's place at once, with no mist.
pub fn World.paint_on(edit self, kept: AlbumPage) {
  proved require @has_consent or (@authorship.pours == 0 and @authorship.origin is :fresh)

  // The copy is the viewer's, and the composer has nothing to pour on it. The sheets to come are
  // dealt as they would have been.
  claim kept.tracing.is_finished_as(@sheet) and @holds_viewers_picture()
  claim @composer.is_done(@sheet) and not @has_earned_page() and @rng == old @rng

  page = @for_page(kept, @serial + 1)
  self = World {
    ..page,
    authorship: Authorship(:copied(page.sheet.hills.size)),
    paints_by_itself: @paints_by_itself,
    is_hurrying: @is_hurrying,
    ink: @ink,
    rng: @rng,
  }
}
