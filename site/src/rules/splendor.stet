// How extravagant a blossom is, which depends on nothing but how far its pea strayed.
import ./odds { is_odd, one_in }
import ./route { Route, Stray }

// `rings` are of petals, `plumes` fan out behind them, and `florets` open along the vine.
pub data Splendor { radius: Int, rings: Size, stamens: Size, plumes: Size, florets: Size }

pub table splendor_of(stray: Stray) -> Splendor {
  0..=9 => Splendor { radius: 30, rings: 1, stamens: 7, plumes: 0, florets: 1 }
  10    => Splendor { radius: 48, rings: 3, stamens: 15, plumes: 11, florets: 5 }
  11    => Splendor { radius: 68, rings: 5, stamens: 24, plumes: 23, florets: 11 }
  12    => Splendor { radius: 86, rings: 7, stamens: 36, plumes: 36, florets: 17 }
  13    => Splendor { radius: 104, rings: 9, stamens: 48, plumes: 50, florets: 22 }
  14    => Splendor { radius: 122, rings: 12, stamens: 64, plumes: 64, florets: 27 }
}

pub spec fn Splendor.outdoes(self, plain: Splendor) -> Bool {
  @radius > plain.radius
    and @rings > plain.rings
    and @stamens > plain.stamens
    and @plumes > plain.plumes
    and @florets > plain.florets
}

pub proof fn the_unlikelier_the_more_extravagant(likely: Route, unlikely: Route) {
  require is_odd(likely) and one_in(unlikely.stray()) > one_in(likely.stray())

  claim splendor_of(unlikely.stray()).outdoes(splendor_of(likely.stray()))
}
