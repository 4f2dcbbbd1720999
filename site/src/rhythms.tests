// Rhythms as a player would write them down. "x" is a tap, "O-" is a hold of two beats, and "." is
// a rest. They are spelled by hand, and never worked out by the game's code, which they check.
import ./birds { Bird }

// The wall's lines as they are carved. The first, "O-xx", is short enough to spell where it's used.
pub const line_2 = "O-xxO-x"
pub const line_3 = "xx.xO-"
pub const line_4 = "O-x.xxxO-"
pub const line_5 = "O-O-x.xx"
pub const line_6 = "O-xxO-xxx."
pub const line_7 = "x.xO-x.xO-"
pub const line_8 = "O-xx.xxO-x.x"

pub fn backward(rhythm: Str) -> Text { rhythm.bytes.reversed().utf8_lossy().replace("-O", "O-") }

// The word under a bird of the quarry is its call.
pub table bird_of(call: Str) -> (Bird, Str) {
  "hoo"  => (:owl, "O-")
  "pip"  => (:chick, "x")
  "kraa" => (:vulture, "x.")
  else   => panic("no bird has that call")
}

pub fn rhythm_of(calls: [Text]) -> Text { calls.map(call => "{bird_of(call).1}").join("") }
