// How the viewer is looking at a sheet: the part that the window shows, their pointer, and any
// replay. It's the same on the easel and on a page, and never changes the sheet.
import shading { Camera2d, Vec2, exp }
import ./hand { Hand, Press }
import ./picking { flower_at }
import ./replay { Replay, close_up }
import ./sheet { Sheet }

pub type Gaze {
  // The part of the paper that the window shows, the window's width over its height, and the share
  // of that height that's behind the tray.
  pub readonly view: Camera2d,
  pub readonly aspect: F32,
  tray: F32 = 0,
  pub readonly hand: Hand? = none,
  pub readonly replay: Replay? = none,
  pub readonly last_replayed: Size? = none,
}

pub fn Gaze.new(sheet: Sheet, aspect: F32) -> Gaze { Gaze { view: sheet.view(aspect), aspect } }

// A first look at a page's sheet, through the same window.
pub fn Gaze.for_page(self, sheet: Sheet) -> Gaze {
  Gaze { view: sheet.view_above(@tray, @aspect), aspect: @aspect, tray: @tray }
}

// A fresh sheet has taken the last one's place, and the pointer stays where it was.
pub fn Gaze.turn_to(edit self, fresh: Sheet) {
  (@view, @last_replayed) = (fresh.view(@aspect), none)
}

pub fn Gaze.resize(edit self, sheet: Sheet, aspect: F32, tray: F32) {
  if (aspect, tray) == (@aspect, @tray) { return }
  (@aspect, @tray) = (aspect, tray)
  @view = @wanted_view(sheet)
}

pub fn Gaze.advance(edit self, sheet: Sheet, seconds: F32) {
  (wanted, share) = (@wanted_view(sheet), 1 - exp(seconds * -3.5))
  @view = Camera2d {
    top_left: @view.top_left.mix(wanted.top_left, share),
    size: @view.size.mix(wanted.size, share),
  }

  if edit @hand is some(hand) { hand.seconds_still += seconds }
  if edit @replay is some(replay) {
    replay.advance(seconds)
    if replay.is_over() { @replay = none }
  }
}

fn Gaze.wanted_view(self, sheet: Sheet) -> Camera2d {
  if @replay is some(replay) and not replay.is_leaving {
    close_up(sheet.vines[replay.vine], @aspect)
  } else {
    sheet.view_above(@tray, @aspect)
  }
}

// ## The pointer

// `uv` runs from (0, 0) to (1, 1) across the window.
fn Gaze.on_paper(self, uv: Vec2) -> Vec2 { @view.top_left + uv * @view.size }

pub fn Gaze.point(edit self, uv: Vec2) {
  press = @hand?.press
  pull = ((uv - (press?.uv else uv)) * @view.size).length()
  @hand = Hand { at: @on_paper(uv), press, pull }
}

pub fn Gaze.press(edit self, uv: Vec2) {
  @hand = Hand { at: @on_paper(uv), press: Press { at: @on_paper(uv), uv } }
}

pub fn Gaze.withdraw(edit self) { @hand = none }

// Whether this is the earlier gaze with no pointer, and no other change.
pub spec fn Gaze.is_withdrawn_from(self, earlier: Gaze) -> Bool {
  identical(self, Gaze { ..earlier, hand: none })
}

pub fn Gaze.is_pressing(self) -> Bool { @hand?.press is not none }

pub fn Gaze.flower_under_hand(self, sheet: Sheet) -> Size? {
  claim if result is some(vine) { vine < sheet.vines.size }

  hand = try @hand
  if hand.is_dragging() { return none }
  flower_at(sheet, hand.target(), replayed: @replay?.vine)
}

// ## Replays

pub fn Gaze.start_replay(edit self, vine: Size) {
  @replay = Replay { vine, presence: @replay?.presence else 0 }
  @last_replayed = vine
}

// The flowers take their turns from the unlikeliest to the likeliest.
pub fn Gaze.next_to_replay(self, sheet: Sheet) -> Size? {
  open = sheet.luckiest_first()
  if open.is_empty() { return none }
  last = open.find_where(vine => vine == @last_replayed) else -1
  open[(last + 1) % open.size]
}

pub fn Gaze.end_replay(edit self) {
  if edit @replay is some(replay) { replay.is_leaving = true }
}

// This hill is about to be taken back, which cuts off any replay. The next one goes on from the
// same flower, unless that goes too.
pub fn Gaze.allow_for_taking_back(edit self, sheet: Sheet, number: Size) {
  @replay = none
  @last_replayed = if @last_replayed is some(last) and sheet.vines[last].hill != number {
    sheet.vines[..last].count(vine => vine.hill != number)
  } else {
    none
  }
}
