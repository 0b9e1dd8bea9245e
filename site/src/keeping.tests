// When a page is due. in_browser/keeping.tests has what comes of storing it.
import ./desk { Input }
import ./rules/odds { one_in }
import ./sitting { Sitting, Steps, with_pages }
import ./story { name_of }
import ./tracing { is_finish_of }
import ./vine { species_of }

// The errands of a frame with these inputs, each with the number of hills on its page.
fn errands_for(edit sitting: Sitting, inputs: [Input]) -> List<Text> {
  sitting.send(inputs)
  sitting.errands.map(errand => match errand {
    :keep(kept) => "keep {kept.tracing.hills.size}"
    :try_again(kept) => "try again {kept.tracing.hills.size}"
    :let_go(kept) => "let go {kept.tracing.hills.size}"
  })
}

test "a picture is kept at each change, tried again as the mist rises, and let go once" {
  var sitting = Sitting()
  expect errands_for(edit sitting, [:toggle_painting_by_itself]).is_empty()
  expect errands_for(edit sitting, [:pour_somewhere, :pour_somewhere]) == ["keep 3"]
  expect errands_for(edit sitting, []).is_empty()
  expect errands_for(edit sitting, [:take_back]) == ["keep 2"]
  expect errands_for(edit sitting, [:take_back, :pour_somewhere]) == ["keep 2"]
  expect errands_for(edit sitting, [:clear, :agree(:clear_picture)]) == ["try again 2"]
  sitting.frame(3)
  expect sitting.errands.is_empty()
  expect errands_for(edit sitting, []) == ["let go 2"]
  expect errands_for(edit sitting, [:clear]).is_empty()
}

test "a sheet gets a page as it's sealed, and none if it's cleared before" {
  var sitting = Sitting()
  while sitting.desk.easel.seal == 0 {
    expect sitting.stored.size == 0
    sitting.frame()
  }

  sealed = sitting.album().pages[0]
  expect sitting.tallies() == [(11, 20)] and sealed.is_sealed and not sealed.is_mine()

  sitting.run_for(40)
  sitting.send([:clear])
  sitting.run_for(10)
  expect sitting.desk.easel.serial == 2 and sitting.album().pages == [sealed]
}

test "a pour makes a sealed sheet's page the viewer's, and it keeps its date" {
  var sitting = Sitting()
  sitting.run_for(150)
  sealed = sitting.album().pages[0]
  sitting.send([:pour_somewhere])
  expect sitting.tallies() == [(12, 24)] and sitting.album().pages[0].is_mine()
  expect sitting.album().pages[0].first_kept == sealed.first_kept
}

test "a page keeps up with the composer's hills and its seal" {
  var sitting = Sitting()
  sitting.send([:pour_somewhere])
  expect sitting.tallies() == [(2, 4)] and not sitting.album().pages[0].is_sealed
  sitting.run_for(150)
  expect sitting.tallies() == [(12, 24)] and sitting.album().pages[0].is_sealed
}

test "a page has the viewer's last pour, but no hill that the composer began under the mist" {
  var sitting = Sitting()
  sitting.send([:pour_somewhere])
  sitting.run_for(3)
  sitting.send([:clear, :pour_somewhere, :agree(:clear_picture)])
  sitting.run_for(2)
  expect sitting.desk.easel.sheet.hills.size == 4
  sitting.run_for(5)
  expect sitting.tallies() == [(3, 5)]
}

test "a page loses a hill that's taken back from among the composer's, and a copy gets its peas" {
  var sitting = Sitting()
  sitting.send([:pour_somewhere])
  sitting.run_for(40)
  slip = copy sitting.desk.easel.sheet.hills[1]
  sitting.send([:take_back])
  painted = copy sitting.desk.easel.sheet
  expect painted.batches == [0, 2, 3, 4] and sitting.album().pages[0].is_mine()
  expect is_finish_of(sitting.album().pages[0].sheet(), painted)

  sitting.reload()
  sitting.send([:toggle_album, :paint_on, :take_back, :pour_somewhere])
  expect sitting.desk.easel.sheet.hills[4].pour.routes == slip.pour.routes
  sitting.send([:take_back, :take_back])
  expect sitting.stored.size == 2
  expect sitting.album().pages[0].tracing == sitting.album().pages[1].tracing
}

test "a page keeps up when the composer begins a hill in the frame that one is taken back" {
  var sitting = Sitting()
  sitting.send([:toggle_painting_by_itself])
  sitting.run_for(20)
  sitting.send([:pour_somewhere])
  sitting.send([:take_back, :toggle_painting_by_itself])
  expect sitting.desk.easel.sheet.hills.size == 2
  expect is_finish_of(sitting.album().pages[0].sheet(), sitting.desk.easel.sheet)
}

test "a page loses a hill that's taken back just before the mist, and none under it" {
  var sitting = Sitting()
  sitting.send([:toggle_painting_by_itself, :pour_somewhere, :pour_somewhere])
  sitting.send([:clear, :take_back, :agree(:clear_picture)])
  sitting.send([:take_back])
  expect sitting.desk.easel.sheet.hills.size == 2
  sitting.run_for(5)
  expect sitting.desk.easel.serial == 1 and sitting.tallies() == [(2, 4)]
}

test "the copy of a bare page is the viewer's picture, and gets no page until it's poured on" {
  var sitting = Sitting()
  sitting.send([:toggle_painting_by_itself, :clear])
  sitting.run_for(10)
  sitting.send([:pour_somewhere, :take_back])
  expect sitting.tallies() == [(0, 0)] and sitting.album().pages[0].is_mine()

  sitting.reload()
  sitting.send([:toggle_album, :paint_on])
  sitting.run_for(60)
  easel = copy sitting.desk.easel
  expect easel.sheet.season == :summer and easel.sheet.hills.is_empty() and sitting.stored.size == 1
  sitting.send([:clear])
  expect sitting.desk.question == :clear_picture
}

test "whatever the viewer does, a page is its sheet's picture, and then never changes" (
  seed: u8,
  seconds: u8,
  steps: Steps,
) {
  var sitting = with_pages(1), is_copy = false
  sitting.reload(seed)
  for _ in 0..seconds { sitting.frame(1) }
  for step in steps {
    before = copy sitting
    sitting.take_step(step)
    (easel, id) = (sitting.desk.easel, sitting.desk.easel_id())
    if sitting.desk.easel_id() != before.desk.easel_id() {
      is_copy = step is :tool(:paint_on | :agree(:clear_picture)) and before.desk.is_album_open
    }

    expect sitting.stored.has(id)
      == (easel.authorship.pours > 0 or (easel.seal > 0 and not is_copy))
    if sitting.stored.get(id) is some(kept) and easel.clearing is none {
      expect is_finish_of(kept.sheet(), easel.sheet)
        and kept.is_mine() == (easel.authorship.pours > 0)
    }

    viewing = before.desk.viewing
    is_removed = step is :tool(:agree(:remove_page)) and before.desk.question == :remove_page
    for earlier, kept in before.stored {
      if is_removed and earlier == viewing.current()?.id { continue }
      expect earlier == before.desk.easel_id() or sitting.stored.get(earlier) == kept
    }
  }
}

test "after seventeen sheets, the album has the six newest, the six luckiest and the viewer's" {
  set_time_limit(2m)
  var sitting = with_pages(each(0, 2))
  mine = sitting.album().pages
  while sitting.desk.easel.serial < 17 { sitting.frame(1) }
  pages = sitting.album().pages
  expect pages[12..] == mine
  expect pages[..12].map(kept => kept.id)
    == [17, 16, 15, 14, 13, 12, 11, 10, 7, 6, 5, 3].map(sheet => "{sitting.desk.visit}-{sheet - 1}")
  expect sitting.tallies()[..12].map(tally => tally.1)
    == [11, 17, 30, 18, 19, 15, 14, 17, 23, 22, 19, 29]

  rarest = pages[8].rarest() else panic("it has flowers")
  expect pages[8].tracing.season.title == "Blue and green"
  expect name_of(species_of(rarest), rarest) == "Unheard-of pea plum"
  expect one_in(rarest.stray()) == 4_628_197 and rarest.rights(28) == 27
}
