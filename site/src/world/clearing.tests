import ../desk { Question }
import ../helpers { Steps, desk_of, run_for, sample, send, take_step, take_steps, tap }
import ../sheet { most_hills }

test "a picture that the viewer has painted waits for them to take a fresh sheet" {
  var world = sample()
  for number in 0..most_hills { tap(edit world, vec2(F32(number) * 60 + 100, 400)) }
  run_for(edit world, 600)
  expect world.serial == 0 and world.sheet.hills.size == most_hills and world.seal == 1
  expect world.awaits_fresh_sheet()

  take_steps(edit world, [:clear_for_good])
  run_for(edit world, 4)
  expect world.serial == 1
}

test "a sheet that the viewer has poured on goes only when they agree" (seed: u32, steps: Steps) {
  var desk = desk_of(World.opening(seed, 1.6)), theirs: Int? = none, is_asked = false
  for step in steps {
    hills = desk.easel.sheet.hills.size
    take_step(edit desk, step)
    world = desk.easel
    match step {
      :clear => is_asked = theirs is not none
      :decline | :tap(_, _) => is_asked = false
      :touch_flower(_) => if not world.sheet.vines.is_empty() { is_asked = false }
      :agree => if is_asked { (theirs, is_asked) = (none, false) }
      :clear_for_good => (theirs, is_asked) = (none, false)
      else => {}
    }

    expect desk.question == if is_asked { some(Question.clear_picture) } else { none }
    if step is not :wait(_) and world.sheet.hills.size > hills { theirs = world.serial }
  }

  // Any other sheet does make way for the next.
  last = desk.easel.serial
  if not desk.easel.paints_by_itself { send(edit desk, [:toggle_painting_by_itself]) }
  for _ in 0..220 { desk.advance(1) }
  expect if theirs is some(kept) { desk.easel.serial == kept } else { desk.easel.serial > last }
}

test "being asked and keeping the picture changes nothing, on that sheet or the next" (
  seed: u32,
  steps: Steps,
  seconds: u8,
) {
  var asked = desk_of(World.opening(seed, 1.6))
  send(edit asked, [:pour_somewhere])
  var unasked = copy asked
  for number, step in steps {
    if not asked.easel.authorship.own_hills.is_empty()
        and asked.question is none
        and asked.easel.clearing is none {
      send(edit asked, [:clear])
      take_step(edit asked, :wait(seconds % 4))
      take_step(edit unasked, :wait(seconds % 4))
      take_step(edit asked, if number % 2 == 0 { :decline } else { :tap(seconds, 128) })
    }

    take_step(edit asked, step)
    take_step(edit unasked, step)
    (one, other) = (asked.easel, unasked.easel)
    expect one.sheet.hills == other.sheet.hills and one.sheet.vines == other.sheet.vines
    expect one.gaze.replay == other.gaze.replay and one.ink == other.ink
  }

  var one = copy asked.easel.rng, other = copy unasked.easel.rng
  expect one.next() == other.next()
}

test "a press that's under way when the question comes neither pours nor answers it" {
  var desk = desk_of(sample())
  send(edit desk, [:pour_somewhere, :press(vec2(0.2, 0.7)), :clear, :release])
  expect desk.question == :clear_picture and desk.easel.authorship.own_hills.size == 1
}
