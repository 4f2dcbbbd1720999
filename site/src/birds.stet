// The three birds, and the rhythm that a row of them sings from either end.

// A bird sings for `sung` beats. The rest of its `width` is silence, which lies to its right.
pub table Bird | title: Str    | sung: Int | width: Int {
  owl          | "owl"         | 2         | 2
  chick        | "quail chick" | 1         | 1
  vulture      | "vulture"     | 1         | 2
}

// Five notes to the octave, which sound minor over la and major over do.
pub table Pitch | semitones: Int {
  low_la        | -3
  do            | 0
  re            | 2
  mi            | 4
  sol           | 7
  la            | 9
  high_do       | 12
  high_re       | 14
  high_mi       | 16
}

pub data Glyph { bird: Bird, pitch: Pitch }

pub type Row = List<Glyph> where it.size > 0

// A row is read from the end that its birds face. They are carved facing left.
pub type Facing = left | right

// `start` counts beats from the beginning of the reading.
pub data Note { bird: Bird, pitch: Pitch, start: Int }

pub fn Note.end(self) -> Int { @start + @bird.sung }

pub fn beats_in(row: [Glyph]) -> Int { row.sum(glyph => glyph.bird.width) }

// The notes of a row, in the order in which they are heard.
pub fn notes(row: [Glyph], facing: Facing) -> List<Note> {
  match facing {
    :left => as_carved(row)
    :right => reversed(as_carved(row), beats_in(row))
  }
}

fn as_carved(row: [Glyph]) -> List<Note> {
  claim result.size == row.size
  claim every i in 0..row.size {
    result[i].bird == row[i].bird
      and result[i].pitch == row[i].pitch
      and result[i].start == beats_in(row[..i])
  }

  List.filled_by(row.size, i => Note {
    bird: row[i].bird,
    pitch: row[i].pitch,
    start: beats_in(row[..i]),
  })
}

fn reversed(forward: [Note], beats: Int) -> List<Note> {
  forward.reversed().map(note => Note { ..note, start: beats - note.end() })
}

// Whether turning a row moves any note. If not, it has the same taps, holds and rests from both
// ends.
pub fn is_worth_turning(row: [Glyph]) -> Bool { starts(row, :left) != starts(row, :right) }

fn starts(row: [Glyph], facing: Facing) -> List<Int> { notes(row, facing).map(note => note.start) }

// A turned row has the same notes in the opposite order. Each begins as long after the start as it
// used to stop before the end.
pub proof fn turning_reverses_the_notes(row: [Glyph]) {
  spec forward = notes(row, :left)
  spec turned = notes(row, :right)
  claim forward.size == row.size and turned.size == row.size
  claim every i in 0..row.size {
    was = forward[row.size - 1 - i]
    turned[i].bird == was.bird
      and turned[i].pitch == was.pitch
      and turned[i].start == beats_in(row) - was.end()
  }
}

pub spec fn is_rest(reading: [Note], beat: Int) -> Bool {
  every note in reading { beat < note.start or beat >= note.start + note.bird.sung }
}

// A beat of the turned row is silent just if the same beat, counted from the other end, was silent.
pub proof fn turning_reverses_the_rests(row: [Glyph], beat: Int) {
  claim is_rest(notes(row, :right), beat) == is_rest(notes(row, :left), beats_in(row) - 1 - beat)
}
