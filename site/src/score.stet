// Everything that is heard in a round.
import ./birds { Row, beats_in }
import ./cue { Cue, Pan, Sound, pan_of }
import ./duet
import ./judge { Span, verdict_on }
import ./melody
import ./round { Round, count_beats, exact_playing_is_clean, walk_beats }

// The birds walk off to the left, shuffle round there, and file back across.
const walk_pans: [Pan; 8] = [15, -15, -45, -70, -70, -40, 0, 40]
const reading_end: Pan = 50

pub fn cues_for(round: Round) -> List<Cue> {
  // When the birds turn, a footstep falls on each beat from twelve to five beats before the line.
  claim if round.has_walk() and round.phase.is_played {
    every i in 0..8 {
      result[i].sound is :step(_) and is_ahead_by(result[i], 12 - i, round)
    }
  }

  // No other footstep is heard, so a warning is never false or blurred.
  claim every i, cue in result {
    if cue.sound is :step(_) { round.has_walk() and i < 8 }
  }

  // The last four beats are counted, by stamps if the line is to be played backward, or else claps.
  spec walk_cues = if round.has_walk() { 10 } else { 0 }
  claim if round.phase.is_played {
    every i in 0..4 {
      cue = result[walk_cues + i]
      is_right_sound = if round.phase == :backward {
        cue.sound is :stamp(_)
      } else {
        cue.sound is :clap(_)
      }

      is_right_sound and is_ahead_by(cue, 4 - i, round)
    }
  }

  // The notes that the player is judged against are just those that the birds sing.
  claim if round.phase == :along { ends_by_singing(result, round.targets(), round.line_start()) }

  // Nothing else has a tune while the line is being learned, so the melody stays hidden.
  claim if round.phase == :along {
    every cue in result {
      cue.sound is :song(_, _) | :step(_) | :scrape | :clap(_) | :pulse | :drone
    }
  }

  // While the line is being played backward, nothing sings it.
  claim if round.phase == :backward {
    every cue in result {
      cue.sound is :step(_) | :scrape | :stamp(_) | :pulse | :drone
    }
  }

  // The birds' answer is just the notes that had to be played backward.
  claim if round.phase == :answer {
    ends_by_singing(result[..round.row.size], round.targets(), round.line_start())
  }

  // A duet has the whole of the player's echo.
  claim if round.phase == :duet { result.ends_with(duet.echo(round)) }

  match round.phase {
    :along => lead_in(round) + backing(round) + singing(round)
    :backward => lead_in(round) + backing(round)
    :answer => singing(round) + melody.harp(round)
    :melody => hidden_melody(round)
    :duet => lead_in(round) + backing(round) + duet.echo(round)
    :chorus => singing(round) + hidden_melody(round.for_lower_row())
  }
}

// A backward try gives away nothing but the line's length: any two rows of one length sound alike.
pub proof fn a_backward_try_gives_no_hint(round: Round, other_row: Row) {
  require round.phase == :backward and beats_in(other_row) == beats_in(round.row)

  claim cues_for(round) == cues_for(Round { ..round, row: other_row })
}

// Nobody is counted in at one pace and judged at another. Whoever takes their beat from the last
// two claps or stamps, and plays the line to that, is clean.
pub proof fn playing_to_the_count_is_clean(round: Round, presses: [Span]) {
  require round.phase.is_played and presses.size == round.row.size

  spec last = if round.has_walk() { 13 } else { 3 }
  claim if cues_for(round) returns cues {
    beat = cues[last].at - cues[last - 1].at
    start = cues[last].at + beat - round.line_start()
    follows_the_count = every i, note in round.notes() {
      presses[i].from == start + note.start * beat and presses[i].to == start + note.end() * beat
    }

    if follows_the_count { verdict_on(presses, round.targets(), round.pace) == :clean }
  }

  exact_playing_is_clean(round)
}

spec fn is_ahead_by(cue: Cue, beats: Int, round: Round) -> Bool {
  cue.at >= round.start and cue.at == round.line_start() - beats * round.pace.beat
}

spec fn ends_by_singing(cues: [Cue], targets: [Span], line_start: Int) -> Bool {
  others = cues.size - targets.size
  others >= 0
    and (every i in 0..others { cues[i].sound is not :song(_, _) })
    and every i, target in targets {
      cue = cues[others + i]
      cue.sound is :song(_, _)
        and cue.at == line_start + target.from
        and cue.length == target.to - target.from
    }
}

fn lead_in(round: Round) -> List<Cue> {
  if round.has_walk() { footsteps(round) + shuffle(round) + count(round) } else { count(round) }
}

// The steps climb as the birds turn, and sink as they turn back, so one speaker can tell which it
// is.
fn footsteps(round: Round) -> List<Cue> {
  List.filled_by(walk_beats, beat => Cue {
    sound: :step(if round.phase == :along { walk_beats - 1 - beat } else { beat }),
    at: round.time_of(beat),
    pan: walk_pan(round, beat),
  })
}

fn shuffle(round: Round) -> List<Cue> {
  [3, 4].map(beat => Cue { sound: :scrape, at: round.time_of(beat), pan: walk_pan(round, beat) })
}

fn walk_pan(round: Round, beat: Int) -> Pan {
  if round.phase == :along { -walk_pans[beat] } else { walk_pans[beat] }
}

// Wooden claps count in a line as it was carved, and stone stamps count in a turned one.
fn count(round: Round) -> List<Cue> {
  is_turned = round.phase.facing == :right
  List.filled_by(count_beats, beat => Cue {
    sound: if is_turned { :stamp(beat == count_beats - 1) } else { :clap(beat == count_beats - 1) },
    at: round.count_start() + beat * round.pace.beat,
    pan: if is_turned { reading_end } else { -reading_end },
  })
}

// An even pulse lets rests be counted, and says nothing about where they are.
fn backing(round: Round) -> List<Cue> {
  drone = Cue { sound: :drone, at: round.start, length: round.end() - round.start }
  pulse = List.filled_by(beats_in(round.row), beat => Cue {
    sound: :pulse,
    at: round.line_start() + beat * round.pace.beat,
  })

  pulse + [drone]
}

fn singing(round: Round) -> List<Cue> {
  round.notes().map(note => Cue {
    sound: :song(note.bird, note.pitch),
    at: round.line_start() + note.start * round.pace.beat,
    length: note.bird.sung * round.pace.beat,
    pan: pan_of(note, round),
  })
}

fn hidden_melody(round: Round) -> List<Cue> { melody.flute(round) + melody.harp(round) }
