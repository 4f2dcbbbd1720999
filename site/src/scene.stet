// What the wall shows at each moment of the music. Places are in beats from the wall's left end.
import ./birds { Facing, Glyph, beats_in }
import ./guide { Stage, piece_name }
import ./judge { Span, fault_in, is_hold }
import ./round { Round, walk_beats }
import ./session { Session }

// Of the beats in a walk, this many are spent on going off, and as many on coming back.
const marching_beats = 3.0

// How a row stands. `turn` runs from 0, facing left, to 1, facing right, and `stride` from -1 to 1.
// `singer` counts birds from the left.
pub data Pose { turn: F64 = 0.0, shift: F64 = 0.0, stride: F64 = 0.0, singer: Int? = none }

// The mark that a press leaves under the line.
pub data Ink { left: F64, right: F64, is_good: Bool }

// A duet's second row. Its ink is the recording that it plays from.
pub data LowerRow {
  pose: Pose = Pose {},
  reading: Facing = :left,
  playhead: F64? = none,
  ink: List<Ink> = [],
}

// `dimmed` is how many birds stand to the left of the piece, and `stars` is how many notes of the
// hidden melody have come out.
pub data Scene {
  pose: Pose = Pose {},
  reading: Facing = :left,
  count: Int? = none,
  playhead: F64? = none,
  ink: List<Ink> = [],
  lower: LowerRow = LowerRow {},
  dimmed: Int = 0,
  piece_name: Text? = none,
  lamps: Int = 0,
  stars: Int = 0,
  is_dawn: Bool = false,
}

pub fn scene_at(stage: Stage, heard: Int) -> Scene {
  match stage {
    :asleep | :soundless | :briefing => Scene {}
    :playing(session) => in_motion(session, heard)
    :paused(session) => at_rest(session)
    :finished(session) => Scene { ..at_rest(session), stars: session.line.row.size }
  }
}

fn at_rest(session: Session) -> Scene {
  round = session.round
  facing = round.phase.facing
  Scene {
    pose: Pose { turn: turn_of(facing) },
    reading: facing,
    lower: lower_row(round, round.end()),
    dimmed: round.silent.size,
    piece_name: if round.phase.is_played { piece_name(session) } else { none },
    lamps: session.standing.lamps,
    is_dawn: not round.phase.is_played,
  }
}

fn turn_of(facing: Facing) -> F64 {
  if facing == :left { 0.0 } else { 1.0 }
}

// While the line is played backward, nothing on the wall keeps the player's place for them.
fn in_motion(session: Session, heard: Int) -> Scene {
  round = session.round
  time = heard - round.line_start()
  is_sung = round.phase != :backward and 0 <= time < round.line_length()
  is_counting = round.count_start() <= heard < round.line_start()
  Scene {
    ..at_rest(session),
    pose: Pose {
      ..walking(round, heard),
      singer: if is_sung { singer_at(round, time) } else { none },
    },
    count: if is_counting { (heard - round.count_start()) / round.pace.beat + 1 } else { none },
    playhead: if is_sung { place_of(round, time) } else { none },
    ink: ink_at(session, heard),
    lower: lower_row(round, heard),
    stars: if round.phase == :melody {
      round.targets().count(note => note.from <= time)
    } else {
      0
    },
  }
}

fn lower_row(round: Round, heard: Int) -> LowerRow {
  lower = round.for_lower_row()
  pose = walking(lower, heard)
  if not round.phase.has_turned { return LowerRow { pose } }
  time = heard - round.line_start()
  LowerRow {
    pose: Pose { ..pose, singer: singer_at(lower, time) },
    reading: :right,
    playhead: if 0 <= time < round.line_length() { place_of(lower, time) } else { none },
    ink: ink_of(Round { ..round, pace: round.recording.pace }, round.recording.presses),
  }
}

fn singer_at(round: Round, time: Int) -> Int? {
  note = try round.targets().find_where(span => span.from <= time < span.to)
  round.silent.size + (if round.phase.facing == :left { note } else { round.row.size - 1 - note })
}

fn place_of(round: Round, time: Int) -> F64 {
  F64(round.place_on_wall(time)) / F64(round.pace.beat)
}

// The birds go the way that they faced until only the last is in sight, turn there, and come back.
fn walking(round: Round, heard: Int) -> Pose {
  goal = turn_of(round.phase.facing)
  if round.previous.facing == round.phase.facing or heard >= round.count_start() {
    return Pose { turn: goal }
  }

  beat = max(F64(heard - round.start) / F64(round.pace.beat), 0.0)
  beats_left = F64(walk_beats) - beat
  away = min(min(beat, beats_left) / marching_beats, 1.0)
  turned = ((beat - marching_beats) / (F64(walk_beats) - 2.0 * marching_beats)).clamp(0.0, 1.0)
  distance = away * F64(beats_in(round.silent) + beats_in(round.row) - 1)
  stride = 2.0 * ((2.0 * beat + 0.5) % 2.0 - 1.0).abs() - 1.0
  if round.phase.facing == :right {
    Pose { turn: turned, shift: -distance, stride }
  } else {
    Pose { turn: 1.0 - turned, shift: distance, stride }
  }
}

// The last pass's marks stay until the next is about to begin.
fn ink_at(session: Session, heard: Int) -> List<Ink> {
  round = session.round
  if session.last_pass is some(pass) and heard < round.line_start() - round.pace.beat {
    return ink_of(pass.round, pass.presses)
  }

  ink_of(round, session.presses(heard))
}

fn ink_of(round: Round, presses: [Span]) -> List<Ink> {
  holds = round.targets().filter(note => is_hold(note, round.pace))
  taps = round.targets().filter(note => not is_hold(note, round.pace))
  good_taps = presses.filter(press => plays_any(press, taps, round))
  presses.map(press => {
    from = place_of(round, max(press.from, -round.pace.half_beat()))
    to = place_of(round, press.to)
    is_good = good_taps.has(press)
      or (plays_any(press, holds, round) and good_taps.all(tap => tap.length() < press.length()))
    Ink { left: min(from, to), right: max(from, to), is_good }
  })
}

fn plays_any(press: Span, notes: [Span], round: Round) -> Bool {
  notes.any(note => fault_in(press, note, round.pace) is none)
}

// A bird stands over the beats that it sings, though the vulture needs some of its rest's room too.
// It steps further into that as it turns, to keep its long tail off its neighbor.
pub fn perch_of(row: [Glyph], index: Int, turn: F64) -> F64 {
  bird = row[index].bird
  offset = if bird == :vulture { 0.75 + 0.3 * turn } else { F64(bird.sung) / 2.0 }
  F64(beats_in(row[..index])) + offset
}
