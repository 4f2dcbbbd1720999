// The player's settings, which are kept in the browser.
import json { Json }
import storage
import ./judge { Pace }

pub const least_delay = -100
pub const most_delay = 500

// How many milliseconds later the sound arrives than the browser believes.
pub type Delay = Int where least_delay <= it <= most_delay

pub data Options {
  pace: Pace = :steady,
  is_spoken: Bool = true,
  helps_in_pieces: Bool = true,
  has_one_speaker: Bool = false,
  // Settings calls this "Ears only".
  is_wall_hidden: Bool = false,
  delay: Delay = 0,
}

Options is Json

live saved = storage.slot("options", Options {})
pub live chosen = @saved.value

pub fn choose(options: Options) { @saved.set(options) }
