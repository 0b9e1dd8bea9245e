// What an odd pea grows into.
import shading { Rgb, Vec2, random }
import ./board { Board }
import ./pea { across_at }
import ./rules/route { Route, rows }

// A shoot takes this long to reach the lowest peg, and then climbs at a steady rate.
pub const sprouting_seconds: F32 = 1.6
const rows_a_second: F32 = 7

// `hill` is its hill's number on the sheet, and `age` is the seconds since its pea landed.
pub data Vine { hill: Size, board: Board, ink: Rgb, route: Route, age: F32 = 0 }

// The age at which a vine has climbed to this depth.
pub fn age_at(depth: F32) -> F32 { sprouting_seconds + (rows - depth) / rows_a_second }

// Where its pea passed this depth on the way down.
pub fn Vine.place(self, depth: F32) -> Vec2 { @board.place(across_at(@route, depth), depth) }

// A plant's looks all come from its route. This is one of them, as a number from 0.0 to 1.0.
pub fn gene(route: Route, number: Int) -> F32 { random(Int(route.bits) * 7919 + number * 104_729) }
