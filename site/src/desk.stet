// One tab's easel, and the album that may be open in front of it. Nothing here needs a GPU or any
// storage.
import shading { Vec2 }
import ./album { Album, AlbumPage }
import ./palette { InkId }
import ./viewing { Label, Viewing }
import ./world { World }

pub type Input =
  | point(Vec2)
  | press(Vec2)
  | release
  | withdraw
  | choose_ink(InkId)
  | pour_somewhere
  | take_back
  | replay_next
  | end_replay
  | toggle_painting_by_itself
  | toggle_hurrying
  | clear
  | keep_picture
  | give_up_picture
  | toggle_album
  | newer
  | older
  | paint_on
  | ask_to_remove
  | remove_page
  | toggle_sound
  | save

// What's in the window.
pub type Showing = easel | unread_album | empty_album | page(Label)

pub fn Showing.has_picture(self) -> Bool { self is :easel | :page(_) }

// `visit` is a name that no other tab has, now or later. `album` is none until it has been read.
pub type Desk {
  pub readonly easel: World,
  visit: Text,
  album: Album? = none,
  pub readonly is_album_open: Bool = false,
  pub readonly viewing: Viewing = Viewing(),
}

pub fn Desk.new(take easel: World, visit: Str) -> Desk { Desk { easel, visit } }

pub fn Desk.showing(self) -> Showing {
  if not @is_album_open { return :easel }
  if @viewing.label() is some(label) { return :page(label) }
  if @album is none { :unread_album } else { :empty_album }
}

pub fn Desk.resize(edit self, aspect: F32, tray: F32 = 0) {
  @easel.resize(aspect, tray)
  if edit @viewing.world is some(world) { world.resize(aspect, tray) }
}

pub fn Desk.advance(edit self, seconds: F32) {
  claim if @is_album_open { identical(@easel, old @easel) }

  if not @is_album_open { @easel.advance(seconds) }
  if edit @viewing.world is some(world) { world.advance(seconds) }
}

// Returns the id of a page that the viewer has just agreed to remove.
pub fn Desk.apply(edit self, input: Input) -> Text? {
  claim if result is some(id) {
    input is :remove_page
      and old @viewing.question == :remove_page
      and (old @viewing).current()?.id == id
  }

  // Only Paint on takes the easel's sheet, and if that's the viewer's, only with their consent.
  // Only Take back takes a hill from it.
  claim @easel.sheet.follows(old @easel.sheet)
    or (input is :take_back and @easel.has_taken_back(old @easel))
    or (input is :paint_on and not old @easel.holds_viewers_picture())
    or (input is :give_up_picture and old @viewing.question == :clear_easel)

  // Nothing that's done in the album reaches the easel.
  claim if old @is_album_open and @is_album_open { identical(@easel, old @easel) }

  if input is :remove_page { return @agree_to_remove() }
  if input is :toggle_album {
    @toggle_album()
  } else if @is_album_open {
    @apply_to_album(input)
  } else {
    apply_to_easel(edit @easel, input)
  }

  none
}

fn apply_to_easel(edit world: World, input: Input) {
  claim before World.give_up_picture(_) { input is :give_up_picture }
  claim world.sheet.follows(old world.sheet)
    or (input is :take_back and world.has_taken_back(old world))
  claim if input is :give_up_picture
      and (old world.consent == :asked or old world.clearing is not none) {
    world.clearing is not none
  }

  // The composer has finished with a full sheet, and nothing that the viewer does brings it back.
  claim if old world.sheet.hills.size == 24 or old world.is_range_finished() {
    world.is_range_finished()
  }

  match input {
    :point(uv) => world.point(uv)
    :press(uv) => world.press(uv)
    :release => world.release()
    :withdraw => world.withdraw()
    :choose_ink(ink) => world.ink = ink
    :pour_somewhere => world.pour_somewhere()
    :take_back => world.take_back()
    :replay_next => world.replay_next()
    :end_replay => world.end_replay()
    :toggle_painting_by_itself => world.paints_by_itself = not world.paints_by_itself
    :toggle_hurrying => world.is_hurrying = not world.is_hurrying
    :clear => world.clear()
    :keep_picture => world.keep_picture()
    :give_up_picture => world.give_up_picture()
    :toggle_album | :newer | :older | :paint_on | :ask_to_remove | :remove_page => {}
    :toggle_sound | :save => {}  // studio.send has seen to these.
  }
}

// ## Looking

pub fn Desk.take_album(edit self, take album: Album) {
  claim identical(@easel, old @easel)

  @album = album
  if @is_album_open { @show_pages() }
}

// The id that the page of the sheet on the easel has, or will have.
pub fn Desk.easel_id(self) -> Text { "{@visit}-{@easel.serial}" }

// The album's pages from the newest, but for that of the sheet on the easel.
pub fn Desk.pages(self) -> List<AlbumPage> {
  hidden = @easel_id()
  if @album is some(album) { album.pages.filter(kept => kept.id != hidden) } else { [] }
}

fn Desk.show_pages(edit self) { @viewing.show(@pages(), @easel) }

// A press or a question that's under way is called off.
fn Desk.toggle_album(edit self) {
  @easel.withdraw()
  @easel.keep_picture()
  @is_album_open = not @is_album_open
  if @is_album_open { @show_pages() } else { @viewing.close() }
}

fn Desk.apply_to_album(edit self, input: Input) {
  is_replaying = @viewing.world?.gaze.replay?.is_leaving == false
  match input {
    :end_replay if not is_replaying => @toggle_album()
    :newer => @viewing.turn(-1, @easel)
    :older => @viewing.turn(1, @easel)
    :paint_on if @easel.holds_viewers_picture() => @viewing.ask(:clear_easel)
    :paint_on => @paint_on()
    :give_up_picture if @viewing.question == :clear_easel => @paint_on()
    :ask_to_remove => @viewing.ask(:remove_page)
    :keep_picture => @viewing.close_question()
    else => if edit @viewing.world is some(world) { apply_to_page(edit world, input) }
  }
}

// The easel is cleared as it is for a fresh sheet, but the copy doesn't wait for the mist.
fn Desk.paint_on(edit self) {
  proved require not @easel.holds_viewers_picture() or @viewing.question == :clear_easel

  kept = copy @viewing.current() else return
  @easel.clear()
  if @viewing.question == :clear_easel { apply_to_easel(edit @easel, :give_up_picture) }
  @easel.paint_on(kept)
  @toggle_album()
}

// The page stays in view until the shelf has taken it out.
fn Desk.agree_to_remove(edit self) -> Text? {
  if @viewing.question != :remove_page { return none }
  @viewing.close_question()
  @viewing.current()?.id
}

fn apply_to_page(edit world: World, input: Input) {
  match input {
    :point(uv) => world.point(uv)
    :press(uv) => world.press(uv)
    :release => world.release()
    :withdraw => world.withdraw()
    :replay_next => world.replay_next()
    :end_replay => world.end_replay()
    else => {}
  }
}
