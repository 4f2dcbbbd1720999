// A lesson that is being played. It collects the player's presses, and moves from round to round.
// Each press is timed by the moment of the music that was reaching the player's ears.
import ./birds { Pitch, beats_in, is_rest, is_worth_turning }
import ./course { Kind, Phase, Standing, lamps_to_light }
import ./cue { Cue, Sound }
import ./judge { Pace, Span, Verdict, verdict_on }
import ./pieces { last_birds, piece_sizes }
import ./round { Recording, Round }
import ./score { cues_for }
import ./wall { Line, lines }

// A round that has been played and judged.
pub data Pass { round: Round, presses: List<Span>, verdict: Verdict }

// `piece_sizes` has the number of birds in each piece. A lesson that isn't taught in pieces has
// just one, which is the whole line.
pub type Session {
  pub readonly kind: Kind,
  pub readonly line: Line,
  pub readonly helps_in_pieces: Bool,
  pub readonly piece_sizes: List<Int>,
  pub readonly round: Round,
  pub readonly standing: Standing = Standing {},
  pub readonly last_pass: Pass? = none,
  released: List<Span> = [],
  held_since: Int? = none,
}
  claim @round.phase == @standing.phase
  // What is played is always the line's own last birds, and as many as the piece has.
  claim @round.silent + @round.row == @line.row
  claim match @standing.piece_index {
    some(index) => @piece_sizes.get(index) == @round.row.size
    none => @round.row == @line.row
  }
  claim @piece_sizes.last() == @line.row.size
  claim every i in 0..@piece_sizes.size - 1 {
    2 <= @piece_sizes[i] < @line.row.size
      and is_worth_turning(last_birds(@line.row, @piece_sizes[i]))
  }
  // A duet, the song and any lesson without that help have no other piece.
  claim (@helps_in_pieces and @kind is :solo | :quarry) or @piece_sizes.size == 1
  // The birds' answer and the melody are never of less than the whole line.
  claim @round.phase is :along | :backward or @round.row == @line.row
  claim if @round.phase is :duet | :chorus { @kind == :duet }
  claim if @round.phase == :duet { @round.recording.presses.size == @line.row.size }

pub fn Session.new(
  kind: Kind,
  line: Line,
  pace: Pace,
  start: Int,
  helps_in_pieces: Bool = true,
) -> Session {
  claim kind == :song
    or result.standing
      == Standing { phase: :along, lamps: 0, misses: 0, has_turned_back: false, piece_index: none }
  claim result.helps_in_pieces == helps_in_pieces
  claim if helps_in_pieces and kind is :solo | :quarry {
    result.piece_sizes == piece_sizes(line.row)
  }

  has_pieces = helps_in_pieces and kind is :solo | :quarry
  phase: Phase = if kind == :song { :melody } else { :along }
  Session {
    kind,
    line,
    helps_in_pieces,
    piece_sizes: if has_pieces { piece_sizes(line.row) } else { [line.row.size] },
    round: Round { row: line.row, pace, previous: phase, phase, start },
    standing: Standing { phase, lamps: if kind == :song { lamps_to_light } else { 0 } },
  }
}

// The song goes straight on from each line's melody to the next one's.
pub fn Session.next_verse(self, earliest: Int) -> Session? {
  claim if result is some(verse) { verse.round.pace == @round.pace }

  if @kind != :song { return none }
  next = try lines.get((try lines.find(@line)) + 1)
  start = @round.next_start(earliest)
  Session(:song, next, @round.pace, start, helps_in_pieces: @helps_in_pieces)
}

pub fn Session.press(edit self, heard: Int) {
  claim self == Session { ..old self, held_since: (old @held_since) else heard }

  if @held_since is none { @held_since = heard }
}

pub fn Session.release(edit self, heard: Int) {
  claim self == Session { ..old self, released: old @presses(heard), held_since: none }

  @released = @presses(heard)
  @held_since = none
}

// This round's presses so far, including one that is still being held.
pub fn Session.presses(self, heard: Int) -> List<Span> {
  // No press is forgotten, moved or made up.
  spec start = @round.line_start()
  claim match @held_since {
    some(since) if counts(since - start, max(since, heard) - start, @round) => result.size
        == @released.size + 1
      and result[..@released.size] == @released
      and result[@released.size].from == since - start
      and result[@released.size].to == max(since, heard) - start
    else => result == @released
  }

  down = @held_since else return @released
  held = Span { from: down - @round.line_start(), to: max(down, heard) - @round.line_start() }
  if is_part_of_line(held, @round) { @released + [held] } else { @released }
}

// A press counts if it begins between a third of a beat after the last of the count and half a beat
// after the line's end. An earlier one counts if it lasts to the middle of the line's first beat.
pub spec fn counts(from: Int, to: Int, round: Round) -> Bool {
  beat = round.pace.beat
  reaches_line = 3 * (from + beat) > beat or 2 * to >= beat
  round.phase.is_played and reaches_line and 2 * (from - beats_in(round.row) * beat) < beat
}

// Tapping along with the footsteps or the count does no harm, unless the key stays down.
fn is_part_of_line(press: Span, round: Round) -> Bool {
  pace = round.pace
  is_with_count = press.from <= pace.leeway() - pace.beat and press.to < pace.half_beat()
  round.phase.is_played and not is_with_count and press.from < round.deadline() - round.line_start()
}

// Whether there are notes for which no press has yet come and gone.
pub fn Session.lacks_presses(self) -> Bool {
  @round.phase.is_played and @released.size < @round.row.size
}

// The pitch of the player's pipe. It has only one for a turned line, so the melody stays hidden.
pub fn Session.pipe_pitch(self, heard: Int) -> Pitch {
  claim if @round.phase == :backward { result == :mi }

  if @round.phase == :backward { return :mi }
  time = heard - @round.line_start()
  nearest = @round.notes().min_by(note => (note.start * @round.pace.beat - time).abs())
  nearest?.pitch else panic("a row has at least one bird")
}

// Judges the round at its deadline, and lays out the next. `earliest` is the first moment for which
// a sound can still be scheduled. Returns false if the lesson is over. What it promises otherwise
// is proved by subject, under `concluded` below.
pub fn Session.conclude(edit self, earliest: Int) -> Bool {
  claim result or self == old self

  presses = @presses(@round.deadline())
  verdict = verdict_on(presses, @round.targets(), @round.pace)
  standing = @standing.after(@kind, @piece_sizes.size - 1, verdict == :clean) else return false
  pass = Pass { round: @round, presses, verdict }
  round = @round_after(pass, standing, earliest)
  self = Session { ..self, round, standing, last_pass: pass, released: [] }
  true
}

// The round for a player whom `pass` has brought to `next`.
fn Session.round_after(self, pass: Pass, next: Standing, earliest: Int) -> Round {
  was = pass.round
  birds = if next.piece_index is some(index) { @piece_sizes[index] } else { @line.row.size }
  verdict_length = if pass.verdict == :listened { 0 } else { was.pace.beat }
  just_played = Recording { presses: pass.presses, pace: was.pace }
  Round {
    row: last_birds(@line.row, birds),
    silent: @line.row[..@line.row.size - birds],
    pace: was.pace,
    previous: was.phase,
    phase: next.phase,
    start: was.next_start(earliest + verdict_length),
    recording: if was.phase == :along { just_played } else { was.recording },
  }
}

// Begins the round again after a pause, with its whole walk and count. The pace may be a new one.
pub fn Session.start_round_again(edit self, start: Int, pace: Pace) {
  claim @round == Round { ..old @round, start, pace }
  claim @standing == old @standing and @released.is_empty() and @held_since is none
  claim @piece_sizes == old @piece_sizes and @line == old @line and @kind == old @kind
  claim @helps_in_pieces == old @helps_in_pieces

  // The pass that was interrupted gets no bell or knock.
  claim @verdict_cue() is none

  @round.start = start
  @round.pace = pace
  @released = []
  @held_since = none
  @last_pass = none
}

// How the last pass went, for someone whose eyes are shut. The bell is higher for each lamp.
pub fn Session.verdict_sound(self) -> Sound? {
  pass = try @last_pass
  match pass.verdict {
    :listened => none
    :clean => :bell(if pass.round.phase == :along { @standing.lamps } else { lamps_to_light + 1 })
    :slipped(_, _) | :stray(_) => :knock
  }
}

// A bell or a knock has the beat before the round, which `conclude` has left for it.
pub fn Session.verdict_cue(self) -> Cue? {
  Cue { sound: try @verdict_sound(), at: @round.time_of(-1) }
}

// What `conclude` leaves of a session, or none if the lesson is over.
spec fn concluded(before: Session, earliest: Int) -> Session? {
  var after = before
  goes_on = after.conclude(earliest)
  if goes_on { after } else { none }
}

spec fn all_presses(session: Session) -> [Span] { session.presses(session.round.deadline()) }

spec fn is_clean(session: Session) -> Bool {
  verdict_on(all_presses(session), session.round.targets(), session.round.pace) == :clean
}

// The verdict that is given out is on all of the presses that count, and the next pass has none.
pub proof fn the_verdict_is_on_every_press(before: Session, earliest: Int, after: Session) {
  require concluded(before, earliest) == after

  claim after.last_pass is some(pass)
    and pass.round == before.round
    and pass.presses == all_presses(before)
    and pass.verdict == verdict_on(pass.presses, before.round.targets(), before.round.pace)
  claim after.released.is_empty()

  // A verdict doesn't lift the key, so a press that lasts into the next line is judged there too.
  claim after.held_since == before.held_since
}

// Only a clean pass counts as one, so a try that is sat out is a miss.
pub proof fn the_lesson_follows_its_course(before: Session, earliest: Int) {
  claim concluded(before, earliest)?.standing
    == before.standing.after(before.kind, before.piece_sizes.size - 1, is_clean(before))
}

// The birds sing a line turned just after the player has played all of it backward without a slip.
pub proof fn the_answer_and_melody_are_earned(before: Session, earliest: Int, after: Session) {
  spec was = before.round

  require concluded(before, earliest) == after

  claim (after.round.phase == :answer)
    == (was.phase == :backward and is_clean(before) and was.row == before.line.row)
  claim (after.round.phase == :melody) == (was.phase == :answer)
}

pub proof fn the_birds_change_only_with_a_walk(before: Session, earliest: Int, after: Session) {
  spec was = before.round
  spec next = after.round

  require concluded(before, earliest) == after

  // They never turn without one.
  claim next.previous == was.phase
  claim if next.phase.facing != was.phase.facing or next.phase.has_turned != was.phase.has_turned {
    next.has_walk() and next.phase.is_played
  }

  // The next round is on the same line, and has the same birds unless they are walking back.
  claim after.line == before.line and after.piece_sizes == before.piece_sizes
  claim next.row == was.row or (was.phase == :backward and next.phase == :along and next.has_walk())
}

pub proof fn the_next_round_keeps_time(before: Session, earliest: Int, after: Session) {
  spec was = before.round
  spec next = after.round
  spec beat = was.pace.beat
  spec was_played = not all_presses(before).is_empty()

  require concluded(before, earliest) == after

  // It keeps the pulse.
  claim next.pace == was.pace and (next.start - was.start) % beat == 0

  // It starts on the first beat that leaves a breath after the line, and a whole beat that is still
  // to come for any bell or knock. So none of its walk or count is lost.
  spec soonest = max(was.end(), if was_played { earliest + beat } else { earliest })
  claim soonest <= next.start < soonest + beat

  // Each pass that was played gets its bell or knock, on that beat.
  claim (after.verdict_cue() is not none) == was_played
  claim if after.verdict_cue() is some(cue) {
    cue.at >= earliest and cue.at > was.line_end() and cue.at + beat == next.start
  }
}

// A duet is with the pass that made the row turn, however many tries it takes.
pub proof fn a_duet_keeps_its_recording(before: Session, earliest: Int, after: Session) {
  spec recording = after.round.recording

  require concluded(before, earliest) == after and after.round.phase == :duet

  claim if before.round.phase == :along {
    recording.presses == all_presses(before) and recording.pace == before.round.pace
  } else {
    recording == before.round.recording
  }
}

// A bell or a knock comes at least a beat before every footstep, clap and stamp that follows it.
pub proof fn a_verdict_never_covers_a_signal(session: Session, verdict: Cue) {
  require session.verdict_cue() == verdict

  claim every cue in cues_for(session.round) {
    if cue.sound is :step(_) | :clap(_) | :stamp(_) {
      cue.at >= verdict.at + session.round.pace.beat
    }
  }
}

// No way of playing a piece passes both forward and backward. For the whole line, that depends on
// how it was carved.
pub proof fn a_piece_never_passes_forward(session: Session, presses: [Span]) {
  spec round = session.round

  require round.phase == :backward
  require round.row != session.line.row or is_worth_turning(session.line.row)

  claim verdict_on(presses, round.targets(), round.pace) != :clean
    or verdict_on(presses, Round { ..round, phase: :along }.targets(), round.pace) != :clean
}

// A press breaks a rest if it covers the rest's middle, or if it begins anywhere in the rest and
// isn't just early for a note. Times are from the start of the line.
spec fn breaks_rest(from: Int, to: Int, rest: Int, round: Round) -> Bool {
  beat = round.pace.beat
  covers_middle = from <= rest * beat + beat / 2 <= to
  begins_in_it = rest * beat <= from < (rest + 1) * beat
  is_early = any note in round.notes() { 0 < 3 * (note.start * beat - from) <= beat }
  covers_middle or (begins_in_it and not is_early)
}

// A key that goes down and up so as to break one of the line's rests spoils the pass, whatever was
// pressed before it and whatever is pressed after. That includes an opening or a closing rest.
pub proof fn a_broken_rest_spoils_the_pass(
  session: Session,
  down: Int,
  up: Int,
  rest: Int,
  whole_pass: [Span],
) {
  spec round = session.round

  require round.phase.is_played and 0 <= rest < beats_in(round.row) and is_rest(round.notes(), rest)
  require session.held_since == down
  require breaks_rest(down - round.line_start(), up - round.line_start(), rest, round)
  require whole_pass.starts_with(session.presses(up))

  claim verdict_on(whole_pass, round.targets(), round.pace) != :clean
}
