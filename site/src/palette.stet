// The paper and the inks. Each sheet is painted in the next season's.
import shading { Rgb, srgb }

pub const ink_count = 5
pub type InkId = Int where 0 <= it < ink_count

// `sky` is washed over the top of the paper, and `disc` is the sun or the moon. A little pale ink
// shows far more on dark paper than dark ink does on pale, so `glaze` scales whatever is meant to
// be faint.
pub data Palette {
  paper: Rgb,
  sky: Rgb,
  disc: Rgb,
  stem: Rgb,
  leaf: Rgb,
  pollen: Rgb,
  inks: [Rgb; ink_count],
  petals: [Rgb; 3],
  glaze: F32 = 1,
}

pub table Season | title: Str {
  spring         | "Spring rain"
  summer         | "Blue and green"
  autumn         | "Persimmon dusk"
  night          | "Moonlight"
  winter         | "First snow"
}

pub fn Season.next(self) -> Season { Season.all[(Int(self) + 1) % Season.all.size] }

pub fn Season.palette(self) -> Palette {
  match self {
    :spring => spring
    :summer => summer
    :autumn => autumn
    :night => night
    :winter => winter
  }
}

pub fn Season.id_of(self, ink: Rgb) -> InkId {
  @palette().inks.find(ink) else panic("a hill is in one of its season's inks")
}

const spring = Palette {
  paper: srgb(0xf6efe0),
  sky: srgb(0xf3d6c2),
  disc: srgb(0xe8795a),
  stem: srgb(0x2c3f33),
  leaf: srgb(0x5f9148),
  pollen: srgb(0xf2bb3c),
  inks: [srgb(0x43628f), srgb(0x3d7378), srgb(0x6a6088), srgb(0x2b4565), srgb(0x4a705f)],
  petals: [srgb(0xd8385e), srgb(0xee6a48), srgb(0xb83f8e)],
}

const summer = Palette {
  paper: srgb(0xf0e2bd),
  sky: srgb(0xdcbd7c),
  disc: srgb(0xfffaea),
  stem: srgb(0x3a3520),
  leaf: srgb(0x7d9a30),
  pollen: srgb(0xf7c531),
  inks: [srgb(0x2c7f72), srgb(0x265c94), srgb(0x53845a), srgb(0x216882), srgb(0x35507f)],
  petals: [srgb(0xdc3423), srgb(0xf0801c), srgb(0xd2346a)],
}

const autumn = Palette {
  paper: srgb(0xf6e7d2),
  sky: srgb(0xeeb184),
  disc: srgb(0xd8452a),
  stem: srgb(0x3d2622),
  leaf: srgb(0x8a8630),
  pollen: srgb(0xf6c445),
  inks: [srgb(0xc0762a), srgb(0x8a3d52), srgb(0xb8482c), srgb(0x54405f), srgb(0x86552f)],
  petals: [srgb(0x3f5cb8), srgb(0xc22536), srgb(0x8446ae)],
}

const night = Palette {
  paper: srgb(0x17213b),
  sky: srgb(0x090d1f),
  disc: srgb(0xf5edd0),
  stem: srgb(0xb9a36c),
  leaf: srgb(0x6f9f78),
  pollen: srgb(0xffd869),
  inks: [srgb(0x8db0e6), srgb(0x74c3c8), srgb(0xae9fe2), srgb(0xb4c7e0), srgb(0x689be2)],
  petals: [srgb(0xff85a5), srgb(0xffb04f), srgb(0xc7a6ff)],
  glaze: 0.33,
}

const winter = Palette {
  paper: srgb(0xf1f0ea),
  sky: srgb(0xbfc6cc),
  disc: srgb(0xcf3a2c),
  stem: srgb(0x211f22),
  leaf: srgb(0x55695f),
  pollen: srgb(0xeab93c),
  inks: [srgb(0x46525f), srgb(0x23252b), srgb(0x55708a), srgb(0x54494a), srgb(0x263a4c)],
  petals: [srgb(0xc81a26), srgb(0xe0482c), srgb(0xa81648)],
}
