// The errands of each frame. What comes of them is tested in a browser.
import ./desk { Input }

type Watch { desk: Desk = Desk(World.opening(7, 1.6), "first"), keeper: Keeper = Keeper() }

// One frame's errands, each with the number of hills on its page.
fn Watch.frame(edit self, inputs: [Input], seconds: F32 = 0.25) -> List<Text> {
  for input in inputs { _ = @desk.apply(input) }
  @desk.advance(seconds)
  @keeper.errands(@desk, Clock.now()).map(errand => match errand {
    :keep(kept) => "keep {kept.tracing.hills.size}"
    :try_again(kept) => "try again {kept.tracing.hills.size}"
    :let_go(kept) => "let go {kept.tracing.hills.size}"
  })
}

test "a picture is kept at each change, tried again as the mist rises, and let go once" {
  var watch = Watch {}
  expect watch.frame([:toggle_painting_by_itself]).is_empty()
  expect watch.frame([:pour_somewhere, :pour_somewhere]) == ["keep 3"]
  expect watch.frame([]).is_empty()
  expect watch.frame([:take_back]) == ["keep 2"]
  expect watch.frame([:take_back, :pour_somewhere]) == ["keep 2"]
  expect watch.frame([:clear, :agree(:clear_picture)]) == ["try again 2"]
  expect watch.frame([], seconds: 3).is_empty()
  expect watch.frame([]) == ["let go 2"]
  expect watch.frame([:clear]).is_empty()
}
