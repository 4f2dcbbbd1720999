// The lower row's part in a duet, which is the player's own recording run backward, like a tape.
import ./cue { Cue, pan_along }
import ./round { Round }

pub fn echo(round: Round) -> List<Cue> {
  spec presses = round.recording.presses

  // Each press comes back as long as it was held, and ends as long before the line's end as it
  // began after the line's start. Nothing is tidied onto the beat.
  claim result.size == presses.size
  claim if round.pace == round.recording.pace {
    every i, press in presses {
      result[i].length == press.to - press.from
        and result[i].at + result[i].length == round.line_end() - press.from
    }
  }

  // At any pace, that is so when it is measured in beats.
  claim every i, press in presses {
    is_as_many_beats(round.line_end() - result[i].at, press.to, round)
      and is_as_many_beats(round.line_end() - result[i].at - result[i].length, press.from, round)
  }

  claim every i, cue in result { cue.sound == :echo(round.row[i].pitch) }

  List.filled_by(round.recording.presses.size, i => {
    press = round.recording.presses[i]
    (from, to) = (at_round_pace(press.from, round), at_round_pace(press.to, round))
    Cue {
      sound: :echo(round.row[i].pitch),
      at: round.line_end() - to,
      length: to - from,
      pan: pan_along((from + to) / 2, round.line_length()),
    }
  })
}

// Where a moment of the recording falls at the round's pace, to the nearest millisecond.
fn at_round_pace(recorded: Int, round: Round) -> Int {
  was = round.recording.pace
  (recorded * round.pace.beat + was.half_beat()).floor_div(was.beat)
}

// Whether a time in the round is as many beats as one in its recording, within half a millisecond.
spec fn is_as_many_beats(time: Int, recorded: Int, round: Round) -> Bool {
  old_beat = round.recording.pace.beat
  -old_beat <= 2 * (time * old_beat - recorded * round.pace.beat) <= old_beat
}
