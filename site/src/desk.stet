// One tab's easel, and its sheet's page in the album. Nothing here needs a GPU or any storage.
import shading { Vec2 }
import ./album { AlbumPage }
import ./palette { InkId }
import ./tracing { Tracing }
import ./world { World }

pub type Input =
  | point(Vec2)
  | press(Vec2)
  | release
  | withdraw
  | choose_ink(InkId)
  | pour_somewhere
  | replay_next
  | end_replay
  | toggle_composing
  | toggle_hurrying
  | clear
  | keep_picture
  | give_up_picture
  | toggle_sound
  | save

// `visit` is a name that no other tab has, now or later.
pub type Desk { pub readonly easel: World, visit: Text, last_kept: AlbumPage? = none }

pub fn Desk.new(take easel: World, visit: Str) -> Desk { Desk { easel, visit } }

pub fn Desk.resize(edit self, aspect: F32) { @easel.resize(aspect) }

pub fn Desk.advance(edit self, seconds: F32) { @easel.advance(seconds) }

pub fn Desk.apply(edit self, input: Input) { apply_to_easel(edit @easel, input) }

fn apply_to_easel(edit world: World, input: Input) {
  claim before World.give_up_picture(_) { input is :give_up_picture }

  match input {
    :point(uv) => world.point(uv)
    :press(uv) => world.press(uv)
    :release => world.release()
    :withdraw => world.withdraw()
    :choose_ink(ink) => world.ink = ink
    :pour_somewhere => world.pour_somewhere()
    :replay_next => world.replay_next()
    :end_replay => world.end_replay()
    :toggle_composing => world.is_composing = not world.is_composing
    :toggle_hurrying => world.is_hurrying = not world.is_hurrying
    :clear => world.clear()
    :keep_picture => world.keep_picture()
    :give_up_picture => world.give_up_picture()
    :toggle_sound | :save => {}  // studio.send has seen to these.
  }
}

// ## Keeping

// The id that the page of the sheet on the easel has, or will have.
pub fn Desk.easel_id(self) -> Text { "{@visit}-{@easel.sheet_number}" }

// Returns the easel's page, if it has only now got one or if that has changed.
pub fn Desk.keep_up(edit self, now: Moment) -> AlbumPage? {
  if not @easel.has_earned_page() { return none }
  var first_kept = now
  if @last_kept is some(kept) and kept.id == @easel_id() {
    if not is_behind(kept, @easel) { return none }
    first_kept = kept.first_kept
  }

  @last_kept = AlbumPage {
    id: @easel_id(),
    first_kept,
    pours: @easel.pours(),
    is_sealed: @easel.seal > 0,
    tracing: Tracing(@easel.sheet),
  }

  @last_kept
}

// The composer may begin a hill under the rising mist, but that was never part of the picture.
fn is_behind(kept: AlbumPage, easel: World) -> Bool {
  if kept.pours != easel.pours() { return true }
  easel.clearing is none
    and (kept.is_sealed != (easel.seal > 0) or not kept.tracing.has_kept_up(easel.sheet))
}
