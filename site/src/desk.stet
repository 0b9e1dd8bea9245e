// One tab's easel, and the album that may be open in front of it. Nothing here needs a GPU or any
// storage.
import shading { Vec2 }
import ./album { Album, AlbumPage }
import ./palette { InkId }
import ./viewing { Label, Viewing }
import ./world { World }

// What the viewer is asked before a picture is lost. On the easel `clear_picture` is asked for a
// fresh sheet, and in the album for the copy of a page.
pub type Question = clear_picture | remove_page

pub type Input =
  | point(Vec2)
  | press(Vec2)
  | release
  | withdraw
  | choose_ink(InkId)
  | pour_somewhere
  | take_back
  | replay_next
  | end_replay
  | toggle_painting_by_itself
  | toggle_hurrying
  | clear
  | toggle_album
  | newer
  | older
  | paint_on
  | ask_to_remove
  | agree(Question)
  | decline

// What's in the window.
pub type Showing = easel | unread_album | empty_album | page(Label)

pub fn Showing.has_picture(self) -> Bool { self is :easel | :page(_) }

// `visit` is a name that no other tab has, now or later. `album` is none until it has been read.
pub type Desk {
  pub readonly easel: World,
  visit: Text,
  album: Album? = none,
  pub readonly is_album_open: Bool = false,
  pub readonly viewing: Viewing = Viewing(),
  pub readonly question: Question? = none,
}
  // The question never outlasts the picture that it's about, so a yes can't clear a later one.
  claim if @question == :clear_picture { @easel.holds_viewers_picture() }

pub fn Desk.new(take easel: World, visit: Str) -> Desk { Desk { easel, visit } }

pub fn Desk.showing(self) -> Showing {
  if not @is_album_open { return :easel }
  if @viewing.label() is some(label) { return :page(label) }
  if @album is none { :unread_album } else { :empty_album }
}

// The world that's in the window. An album with no page has none.
pub fn Desk.on_show(self) -> read World? { @world_in_front() }

// The same, for this file to change.
fn Desk.world_in_front(self) -> edit World? {
  if @is_album_open { @viewing.world } else { @easel }
}

pub fn Desk.resize(edit self, aspect: F32, tray: F32 = 0) {
  @easel.resize(aspect, tray)
  if edit @viewing.world is some(world) { world.resize(aspect, tray) }
}

pub fn Desk.advance(edit self, seconds: F32) {
  claim if @is_album_open { identical(@easel, old @easel) }

  if edit @world_in_front() is some(world) { world.advance(seconds) }
}

// Returns the id of a page that the viewer has just agreed to remove.
pub fn Desk.apply(edit self, input: Input) -> Text? {
  claim if result is some(id) {
    input is :agree(:remove_page)
      and old @question == :remove_page
      and (old @viewing).current()?.id == id
  }

  // The viewer's picture is given up just when they say yes to the question about it.
  spec is_given_up = input is :agree(:clear_picture) and old @question == :clear_picture
  claim before World.give_up_picture(_) { is_given_up }
  claim if is_given_up and not old @is_album_open { @easel.clearing is not none }

  // A yes to a question that isn't open does nothing, and a no only closes the question.
  claim if input is :agree(asked) and old @question != asked { identical(self, old self) }
  claim if input is :decline { identical(self, Desk { ..old self, question: none }) }

  // Only Paint on takes the easel's sheet, and if that's the viewer's, only with their consent.
  // Only Take back takes a hill from it.
  claim @easel.sheet.follows(old @easel.sheet)
    or (input is :take_back and not old @is_album_open and @easel.has_taken_back(old @easel))
    or (input is :paint_on and old @is_album_open and not old @easel.holds_viewers_picture())
    or (is_given_up and old @is_album_open)

  // The composer has finished with a full sheet, and nothing done on the easel brings it back.
  claim if not old @is_album_open
      and (old @easel.sheet.hills.size == 24 or old @easel.is_range_finished()) {
    @easel.is_range_finished()
  }

  // Nothing that's done in the album reaches the easel.
  claim if old @is_album_open and @is_album_open { identical(@easel, old @easel) }

  match input {
    :agree(asked) => return @agree(asked)
    :decline => @question = none
    :toggle_album => @toggle_album()
    else => if @is_album_open { @apply_to_album(input) } else { @apply_to_easel(input) }
  }

  none
}

fn Desk.apply_to_easel(edit self, input: Input) {
  proved require not @is_album_open

  // Fresh sheet raises the mist, or else asks. Asking changes nothing else, but for calling off a
  // press that's under way.
  claim if input is :clear {
    if old @easel.holds_viewers_picture() {
      @easel.is_withdrawn_from(old @easel)
        and identical(self, Desk { ..old self, easel: @easel, question: :clear_picture })
    } else {
      @easel.clearing is not none
    }
  }

  match input {
    :choose_ink(ink) => @easel.ink = ink
    :pour_somewhere => @easel.pour_somewhere()
    :take_back => @easel.take_back()
    :toggle_painting_by_itself => @easel.paints_by_itself = not @easel.paints_by_itself
    :toggle_hurrying => @easel.is_hurrying = not @easel.is_hurrying
    :clear if @easel.holds_viewers_picture() => @ask(:clear_picture)
    :clear => @easel.clear()

    // A quick touch can get here before the page has drawn the question over the paper.
    :release if @question is not none and @easel.gaze.is_pressing() => {
      @easel.withdraw()
      @question = none
    }
    else => apply_to_world(edit @easel, input)
  }
}

fn Desk.apply_to_album(edit self, input: Input) {
  proved require @is_album_open

  is_replaying = @viewing.world?.gaze.replay?.is_leaving == false
  match input {
    :end_replay if not is_replaying => @toggle_album()
    :newer => @turn(-1)
    :older => @turn(1)
    :paint_on if @easel.holds_viewers_picture() => @ask(:clear_picture)
    :paint_on => if copy @viewing.current() is some(kept) { @paint_on(kept) }
    :ask_to_remove => @ask(:remove_page)
    else => if edit @viewing.world is some(world) { apply_to_world(edit world, input) }
  }
}

// What can be done both on the easel and on a page. Any other input is for a place that isn't on
// show.
fn apply_to_world(edit world: World, input: Input) {
  match input {
    :point(uv) => world.point(uv)
    :press(uv) => world.press(uv)
    :release => world.release()
    :withdraw => world.withdraw()
    :replay_next => world.replay_next()
    :end_replay => world.end_replay()
    else => {}
  }
}

// ## The question

// Asking calls off a press that's under way. An album with no page has nothing to ask about.
fn Desk.ask(edit self, question: Question) {
  proved require question is :remove_page or @easel.holds_viewers_picture()

  if edit @world_in_front() is some(world) {
    world.withdraw()
    @question = question
  }
}

// Returns the id of the page to remove, which stays in view until it has been erased.
fn Desk.agree(edit self, asked: Question) -> Text? {
  if @question != asked { return none }
  @question = none
  if asked is :remove_page { return @viewing.current()?.id }

  if not @is_album_open {
    @easel.give_up_picture()
  } else if copy @viewing.current() is some(kept) {
    @easel.give_up_picture()
    @paint_on(kept)
  }

  none
}

// ## The album

pub fn Desk.take_album(edit self, take album: Album) {
  claim identical(@easel, old @easel)

  @album = album
  if @is_album_open { @show_pages() }
}

// The id that the page of the sheet on the easel has, or will have.
pub fn Desk.easel_id(self) -> Text { "{@visit}-{@easel.serial}" }

// The album's pages from the newest, but for that of the sheet on the easel.
pub fn Desk.pages(self) -> List<AlbumPage> {
  hidden = @easel_id()
  if @album is some(album) { album.pages.filter(kept => kept.id != hidden) } else { [] }
}

// A question in the album is about the page that's in view, and closes if another takes its place.
fn Desk.show_pages(edit self) {
  if @viewing.show(@pages(), @easel) { @question = none }
}

fn Desk.turn(edit self, step: Int) {
  if @viewing.turn(step, @easel) { @question = none }
}

// A press or a question that's under way is called off.
fn Desk.toggle_album(edit self) {
  @easel.withdraw()
  @question = none
  @is_album_open = not @is_album_open
  if @is_album_open { @show_pages() } else { @viewing.close() }
}

fn Desk.paint_on(edit self, kept: AlbumPage) {
  proved require not @easel.holds_viewers_picture()

  @easel.paint_on(kept)
  @toggle_album()
}
