// A sound, and when and where it is to be heard.
import ./birds { Bird, Note, Pitch }
import ./round { Round }

pub type Sound =
  | song(Bird, Pitch)
  | flute(Pitch)
  | echo(Pitch)
  | harp(semitones: Int)
  | drone
  | pulse
  | clap(is_last: Bool)
  | step(height: Int)
  | scrape
  | stamp(is_last: Bool)
  | bell(rank: Int)
  | knock

// From the left ear at -100 to the right at 100. Nothing goes all the way to one side, so that one
// earphone or one speaker still carries every sound.
pub const widest_pan = 70

pub type Pan = Int where -widest_pan <= it <= widest_pan

// `length` matters only to a sound that can be held.
pub data Cue { sound: Sound, at: Int, length: Int = 0, pan: Pan = 0 }

// Where on the wall a note's bird stands.
pub fn pan_of(note: Note, round: Round) -> Pan {
  middle = (note.start + note.end()) * round.pace.half_beat()
  pan_along(round.place_on_wall(middle), round.silent_length() + round.line_length())
}

// The place that is `part` of the way from the left end of a line that is `whole` long.
pub fn pan_along(part: Int, whole: Int) -> Pan {
  (widest_pan * (2 * part - whole) / whole).clamp(-widest_pan, widest_pan)
}
