// The lower row's part in a duet, which is the player's own recording run backward, like a tape.
import ./cue { Cue, pan_along }
import ./round { Round }

pub fn echo(round: Round) -> List<Cue> {
  // Each press comes back as long as it was held, and ends as long before the line's end as it
  // began after the line's start. Nothing is tidied onto the beat.
  claim result.size == round.recording.size
  claim every i, press in round.recording { result[i].length == press.to - press.from }
  claim every i, press in round.recording {
    result[i].at + result[i].length == round.line_end() - press.from
  }

  claim every i, cue in result { cue.sound == :echo(round.row[i].pitch) }

  List.filled_by(round.recording.size, i => {
    press = round.recording[i]
    Cue {
      sound: :echo(round.row[i].pitch),
      at: round.line_end() - press.to,
      length: press.to - press.from,
      pan: pan_along((press.from + press.to) / 2, round.line_length()),
    }
  })
}
