// The hidden melody. The birds sing its notes in three different octaves over a minor drone. Here a
// flute joins them up in one octave, and a harp puts major chords beneath them.
import ./birds { Note, Pitch, beats_in }
import ./cue { Cue, pan_of }
import ./round { Round }

// A bass note and three above it, in semitones from do.
table chord_under(pitch: Pitch) -> [Int; 4] {
  :low_la or :la  => [-7, 0, 5, 9]
  :re or :high_re => [-5, 2, 7, 11]
  else            => [-12, -5, 4, 7]
}

const strum_gap = 55

pub fn flute(round: Round) -> List<Cue> {
  tune = round.notes()
  var cues = List<Cue>()
  for i, note in tune {
    // The last note rings on into the breath after the line.
    beats = note.bird.sung + (if i == tune.size - 1 { 1 } else { 0 })
    cues.push(Cue {
      sound: :flute(note.pitch),
      at: round.line_start() + note.start * round.pace.beat,
      length: beats * round.pace.beat,
      pan: pan_of(note, round) / 2,
    })
  }

  cues
}

// Plucks a string on each half beat, and strums the last chord.
pub fn harp(round: Round) -> List<Cue> {
  tune = round.notes()
  halves = 2 * beats_in(round.row)
  var cues = List<Cue>()
  for half in 0..halves {
    lead = leading_note(tune, half / 2)
    string = (half - 2 * lead.start).floor_mod(4)
    at = round.line_start() + half * round.pace.half_beat()
    cues.push(Cue { sound: :harp(chord_under(lead.pitch)[string]), at, pan: 16 * string - 24 })
  }

  for string, semitones in chord_under(tune[tune.size - 1].pitch) {
    cues.push(Cue { sound: :harp(semitones), at: round.line_end() + string * strum_gap })
  }

  cues
}

// The note that chooses the chord at a beat. A chick's is too quick to do that, unless it begins or
// ends the tune.
fn leading_note(tune: [Note], beat: Int) -> Note {
  last = tune[tune.size - 1]
  tune.last_where(note => note.start <= beat and (note.bird != :chick or note == last)) else tune[0]
}
