// The invented flowers. Any of them can be plain or extravagant.

// `petals` is the number in a ring, and `width` is a petal's half width over its length. The next
// four columns are as in paint/brush. A flower that's `cupped` is seen from the side.
pub table Species | title: Str | petals: Size | width: F32 | skew: F32 | roundness: F32 | notch: F32
    | bend: F32 | is_cupped: Bool {
  plum     | "pea plum"      | 5  | 0.42 | 1.7 | 1.9 | 0    | 0    | false
  cherry   | "peg cherry"    | 5  | 0.36 | 1.6 | 1.6 | 0.24 | 0    | false
  lily     | "zigzag lily"   | 6  | 0.25 | 0.9 | 1   | 0    | 0.04 | false
  aster    | "rattle aster"  | 13 | 0.13 | 1.8 | 1.8 | 0    | 0    | false
  pinwheel | "pinwheel rose" | 7  | 0.27 | 1.5 | 1.3 | 0    | 0.2  | false
  lotus    | "funnel lotus"  | 5  | 0.26 | 1.1 | 1.1 | 0    | 0.15 | true
  tassel   | "rain tassel"   | 11 | 0.09 | 2.4 | 1.7 | 0    | -0.1 | true
}
