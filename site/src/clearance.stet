// How the picture keeps clear of the tray, which covers the foot of the window and takes any touch
// that's on it. There are three measures, since only the first can know the window's pixels.

// How far up the window the tray comes, by style.css, at the browser's usual size of font.
pub const tray_pixels = 53

// The share of a window's height that's really behind the tray. The view is lifted if a blossom
// would be there. No room is made in a window that's hardly taller than the tray.
pub fn tray_share(window_height: Int) -> F32 {
  if window_height > tray_pixels * 2 { tray_pixels / F32(window_height) } else { 0 }
}

// A blossom's place is chosen once, and has to be the same in any window of the same shape. So it
// keeps out of a fixed share of the paper's height, about what the tray covers on a phone held
// sideways. A tall window lifts the sheet by the same share. Changing it would move blossoms.
pub const flowerless_foot: F32 = 0.15

// A replay's close-up goes by the window's shape alone, and leaves this share of it below the
// plant. A narrow or a wide one is likely to be a phone's, where the tray covers more.
pub fn close_up_foot(aspect: F32) -> F32 {
  if 1.2 <= aspect <= 1.7 { 0.14 } else { 0.2 }
}
