// One pass through a line, laid out in time: the birds' walk if they turn, a count of four, the
// line itself, and a breath. Times are milliseconds on the clock by which sounds are played.
import ./birds { Glyph, Note, Row, beats_in, notes }
import ./course { Phase }
import ./judge { Pace, Span, verdict_on }

pub const walk_beats = 8
pub const count_beats = 4
const breath_beats = 2

// A pass's presses, which stay timed at the pace at which they were played. So however often the
// pace changes, nothing of them is rounded away.
pub data Recording { presses: List<Span> = [], pace: Pace = :steady }

// `row` has the birds that take part. If they are a piece of a line, those to their left are
// `silent`. `recording` is the latest pass that was played along with the birds, which a duet runs
// backward.
pub data Round {
  row: Row,
  silent: List<Glyph> = [],
  pace: Pace,
  previous: Phase,
  phase: Phase,
  start: Int,
  recording: Recording = Recording {},
}

pub fn Round.has_walk(self) -> Bool { @previous.has_turned != @phase.has_turned }

// The time at which one of the round's beats falls.
pub fn Round.time_of(self, beat: Int) -> Int { @start + beat * @pace.beat }

pub fn Round.count_start(self) -> Int {
  if @has_walk() { @time_of(walk_beats) } else { @start }
}

pub fn Round.line_start(self) -> Int {
  @count_start() + (if @phase.is_played { count_beats * @pace.beat } else { 0 })
}

pub fn Round.line_length(self) -> Int { beats_in(@row) * @pace.beat }

// How long the silent birds would have taken, which is how far along the wall the others stand.
pub fn Round.silent_length(self) -> Int { beats_in(@silent) * @pace.beat }

// How far from the wall's left end the reading has got, `time` into the line. That is measured by
// how long it takes to read so far.
pub fn Round.place_on_wall(self, time: Int) -> Int {
  @silent_length() + (if @phase.facing == :left { time } else { @line_length() - time })
}

pub fn Round.line_end(self) -> Int { @line_start() + @line_length() }

// By this time the last note has to have been let go, so the pass can be judged.
pub fn Round.deadline(self) -> Int { @line_end() + @pace.half_beat() }

pub fn Round.end(self) -> Int { @line_end() + breath_beats * @pace.beat }

pub fn Round.notes(self) -> List<Note> { notes(@row, @phase.facing) }

// What the player has to play, timed from the start of the line.
pub fn Round.targets(self) -> List<Span> {
  @notes().map(note => Span { from: note.start * @pace.beat, to: note.end() * @pace.beat })
}

// The same round from the side of a duet's lower row, which turns just as a single row does.
pub fn Round.for_lower_row(self) -> Round {
  claim result.line_start() == @line_start() and result.has_walk() == @has_walk()

  Round { ..self, previous: lower_phase(@previous), phase: lower_phase(@phase) }
}

table lower_phase(phase: Phase) -> Phase {
  :duet   => :backward
  :chorus => :melody
  else    => phase
}

// The first beat of this round's pulse that falls at `time` or later.
fn Round.beat_from(self, time: Int) -> Int {
  claim time <= result < time + @pace.beat
  claim (result - @start) % @pace.beat == 0

  @time_of((time - @start).ceil_div(@pace.beat))
}

// When the round after this one starts. `earliest` is the first moment for which a sound can still
// be scheduled.
pub fn Round.next_start(self, earliest: Int) -> Int {
  // If the page has been held up, the next round waits for a later beat. So its warning is never
  // cut short, and the pulse never stumbles.
  claim result >= earliest and result >= @end()
  claim (result - @start) % @pace.beat == 0

  @beat_from(max(@end(), earliest))
}

// What has to be played backward is the mirror image of what was played along with the birds.
pub proof fn backward_targets_mirror_the_forward_ones(along: Round, backward: Round) {
  require along.phase == :along and backward.phase is :backward | :answer
  require along.row == backward.row and along.pace == backward.pace

  spec length = beats_in(along.row) * along.pace.beat
  claim along.targets().size == along.row.size and backward.targets().size == along.row.size
  claim every i, target in backward.targets() {
    was = along.targets()[along.row.size - 1 - i]
    target.from == length - was.to and target.to == length - was.from
  }
}

// No way of playing a line passes both forward and backward, if turning it moves any note.
pub proof fn no_pass_is_clean_both_ways(along: Round, backward: Round, presses: [Span], i: Int) {
  require along.phase == :along and backward.phase == :backward
  require along.row == backward.row and along.pace == backward.pace
  require 0 <= i < along.row.size and along.notes()[i].start != backward.notes()[i].start

  claim verdict_on(presses, along.targets(), along.pace) != :clean
    or verdict_on(presses, backward.targets(), backward.pace) != :clean
}

// Someone who plays just what the birds would sing is never told that they slipped.
pub proof fn exact_playing_is_clean(round: Round) {
  claim verdict_on(round.targets(), round.targets(), round.pace) == :clean
}

// In a clean pass, each owl was held for longer than any other bird, whichever way they face.
pub proof fn every_hold_outlasts_every_tap(round: Round, presses: [Span], owl: Int, other: Int) {
  require verdict_on(presses, round.targets(), round.pace) == :clean
  require 0 <= owl < round.row.size and round.notes()[owl].bird == :owl
  require 0 <= other < round.row.size and round.notes()[other].bird != :owl

  claim presses[owl].to - presses[owl].from > presses[other].to - presses[other].from
}

// No pass is clean if the key was down in the middle of a rest, whichever way the birds face.
pub proof fn rests_have_to_be_kept(round: Round, presses: [Span], beat: Int) {
  require every note in round.notes() { beat < note.start or beat >= note.start + note.bird.sung }
  require verdict_on(presses, round.targets(), round.pace) == :clean

  spec middle = beat * round.pace.beat + round.pace.beat / 2
  claim every i in 0..presses.size { presses[i].to < middle or presses[i].from > middle }
}
