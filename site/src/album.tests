import ./tracing { Point, TracedFlower }

// A page with no hills, whose flowers' peas went right so many times.
fn page_with(id: Str, second: Int, rights: [Int], pours: Size = 0) -> AlbumPage {
  nowhere = Point { x: 0, y: 0 }
  flowers = rights.map(count => {
    TracedFlower { hill: 0, route: Route { bits: (u32(1) << count) - 1 }, crown: nowhere }
  })

  AlbumPage {
    id,
    first_kept: Moment.checked_from_ms(second * 1000) else panic("it's a moment"),
    pours,
    is_sealed: true,
    tracing: Tracing {
      season: :spring,
      size: nowhere,
      sun: nowhere,
      margin: 0,
      seed: 0,
      hills: [],
      flowers,
    },
  }
}

fn ids(pages: [AlbumPage]) -> Text { pages.map(page => page.id).join(" ") }

test "the rarest flower is the first to sprout of those that strayed farthest, on either side" {
  expect page_with("a", 0, [5, 24, 4, 23]).rarest()?.slot() == 24
  expect page_with("a", 0, [23, 4, 24]).rarest()?.slot() == 4
  expect page_with("a", 0, []).rarest() is none
}

test "pages go from the newest, in one order however they're stored" {
  pages = [
    page_with("c", 5, []),
    page_with("a", 1, []),
    page_with("d", 9, []),
    page_with("b", 5, []),
  ]
  expect ids(Album(pages).pages) == "d b c a" and Album(pages.reversed()) == Album(pages)
}

test "a page that's stored twice is shown once, as the viewer's" {
  (before, after) = (page_with("a", 1, []), page_with("a", 1, [], pours: 1))
  expect Album([before, after]).pages == [after] and Album([after, before]).pages == [after]
}

test "a thirteenth page drops one with no flower, unless that's among the six newest" {
  bare = each(0..13)
  pages = List.filled_by(13, at => page_with("{at}", at, if at == bare { [] } else { [5] }))
  expect ids(Album(pages).surplus()) == if bare < 7 { "{bare}" } else { "0" }
  expect Album(pages[1..]).surplus().is_empty()
}

type FewRights = Int where 0 <= it <= 5
data Arrival { is_mine: Bool, rights: List<FewRights> }

// A slow model of making room for a thirteenth page, with the oldest page first.
fn slowly_trimmed(take pages: List<AlbumPage>) -> List<AlbumPage> {
  others = pages.filter(page => page.pours == 0)
  if others.size < 13 { return pages }

  // The fewer times that a pea went right, the rarer its flower.
  ranked = others[..7].map(page => {
    fewest = page.tracing.flowers.map(flower => Int(flower.route.bits.count_ones())).min() else 99
    (-fewest, page.first_kept, page.id)
  })

  pages.filter(page => page.id != ranked.sorted()[0].2)
}

test "the album lets go of the same pages as a slow model, as pages come one by one" (
  arrivals: [Arrival; 40],
) {
  var stored = List<AlbumPage>(), wanted = List<AlbumPage>()
  for at, arrival in arrivals {
    rights = arrival.rights[..min(arrival.rights.size, 2)].map(count => Int(count))
    page = page_with("{at}", at, rights, pours: if arrival.is_mine { 2 } else { 0 })
    stored.push(page)
    surplus = Album(stored).surplus()
    stored.retain(other => not surplus.has(other))
    wanted = slowly_trimmed(wanted + [page])
    expect Album(stored).pages == wanted.reversed()
  }
}

test "two tabs that each keep a page at once leave twelve, whichever sees the other's" (
  rights: [FewRights; 14],
) {
  pages = List.filled_by(14, at => page_with("{at}", at, [rights[at]]))
  dropped = Album(pages).surplus()
  expect dropped.size == 2 and Album(pages[..13]).surplus().all(page => dropped.has(page))
}
