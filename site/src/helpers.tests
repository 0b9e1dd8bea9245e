// What the tests that need no browser use to work a world.
import shading { Vec2, vec2 }
import ./desk { Desk, Input }
import ./world { World }

// The paper is 1,600 by 1,000.
pub fn sample() -> World { World.new(7, 1.6) }

pub fn run_for(edit world: World, seconds: Int) {
  for _ in 0..seconds * 4 { world.advance(0.25) }
}

pub fn in_window(at: Vec2) -> Vec2 { at / vec2(1600, 1000) }

pub fn tap(edit world: World, at: Vec2) {
  world.press(in_window(at))
  world.release()
}

// Taps a place on the paper, wherever the window is showing it.
pub fn touch(edit world: World, at: Vec2) {
  world.press((at - world.gaze.view.top_left) / world.gaze.view.size)
  world.release()
}

// ## Random steps on the easel

pub type Step =
  | wait(u8)
  | tap(u8, u8)
  | touch_flower(u8)
  | pour_somewhere
  | take_back
  | replay_next
  | end_replay
  | toggle_painting_by_itself
  | toggle_hurrying
  | clear
  | decline
  | agree
  | clear_for_good
  | resize(u8)

pub type Steps = List<Step> where it.size <= 24

// It's a desk that asks the viewer's consent, so the steps are taken at one.
pub fn desk_of(take easel: World) -> Desk { Desk(easel, "first") }

pub fn send(edit desk: Desk, inputs: [Input]) {
  for input in inputs { _ = desk.apply(input) }
}

pub fn take_step(edit desk: Desk, step: Step) {
  match step {
    :wait(seconds) => for _ in 0..seconds % 32 * 4 { desk.advance(0.25) }
    :tap(x, y) => send(edit desk, [:press(vec2(F32(x), F32(y)) / 255), :release])
    :touch_flower(number) => if not desk.easel.sheet.vines.is_empty() {
      (vines, view) = (desk.easel.sheet.vines, desk.easel.gaze.view)
      uv = (vines[Int(number) % vines.size].crown - view.top_left) / view.size
      send(edit desk, [:press(uv), :release])
    }
    :pour_somewhere => send(edit desk, [:pour_somewhere])
    :take_back => send(edit desk, [:take_back])
    :replay_next => send(edit desk, [:replay_next])
    :end_replay => send(edit desk, [:end_replay])
    :toggle_painting_by_itself => send(edit desk, [:toggle_painting_by_itself])
    :toggle_hurrying => send(edit desk, [:toggle_hurrying])
    :clear => send(edit desk, [:clear])
    :decline => send(edit desk, [:decline])
    :agree => send(edit desk, [:agree(:clear_picture)])
    :clear_for_good => send(edit desk, [:clear, :agree(:clear_picture)])
    :resize(width) => desk.resize((F32(width) + 1) / 64)
  }
}

// Any question is left behind with the desk.
pub fn take_steps(edit world: World, steps: [Step]) {
  var desk = desk_of(world)
  for step in steps { take_step(edit desk, step) }
  world = desk.easel
}
