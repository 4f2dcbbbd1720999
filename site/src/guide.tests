// Plays generated passes, and holds the guide's words against the presses and what comes next.
// These are kept out of remarks.tests, since a file of page tests gets far fewer generated runs.
import ./birds { Facing }
import ./course { Kind }
import ./judge { Pace, Span }
import ./lessons { lessons }
import ./passes { play_pass }
import ./round { Round }
import ./session { Pass, Session }
import ./wall { lines }

type Index = Int where 0 <= it < 8
type Sixths = Int where -12 <= it <= 12

// A way to spoil exact playing. It names a press, and a distance in sixths of a beat.
type Slip =
  | move(Index, Sixths)
  | move_the_rest(Index, Sixths)
  | stretch(Index, Sixths)
  | add_after(Index, Sixths)
  | leave_out(Index)
  | stop_after(Index)

type Slips = List<Slip> where it.size <= 3

fn moved(press: Span, time: Int) -> Span { Span { from: press.from + time, to: press.to + time } }

fn with_slips(round: Round, slips: [Slip]) -> List<Span> {
  sixth = round.pace.beat / 6
  var presses = round.targets().map(note => Span { ..note, to: note.to - 3 * sixth })
  for slip in slips {
    size = presses.size
    if size == 0 { break }
    match slip {
      :move(i, by) => presses[i % size] = moved(presses[i % size], by * sixth)
      :move_the_rest(i, by) => for j in i % size..size {
        presses[j] = moved(presses[j], by * sixth)
      }
      :stretch(i, by) => presses[i % size].to += by * sixth
      :add_after(i, by) => presses.push(moved(presses[i % size], by * sixth))
      :leave_out(i) => _ = presses.remove(i % size)
      :stop_after(i) => presses.truncate(i % size + 1)
    }
  }

  // There is one key, so each press ends the one before.
  presses.sort_by(press => press.from)
  for i in 1..presses.size { presses[i - 1].to = min(presses[i - 1].to, presses[i].from) }

  presses
}

fn is_on_time(press: Span, note: Span, beat: Int) -> Bool {
  3 * (press.from - note.from).abs() <= beat
}

// A press may be a third of a beat early, for a rest as for a note.
fn is_aimed_at_rest(press: Span, round: Round) -> Bool {
  aim = press.from + round.pace.beat / 3
  0 <= aim < round.line_length() and not round.targets().any(note => note.from <= aim < note.to)
}

// All that the guide could truly say of a pass that wasn't clean.
fn true_remarks(pass: Pass) -> List<Text> {
  Pass { round, presses, .. } = pass
  (notes, beat) = (round.targets(), round.pace.beat)
  var remarks = List<Text>()
  if presses.size > notes.size { remarks.push("Too many.") }
  if presses.any(press => is_aimed_at_rest(press, round)) {
    remarks += ["Mind the rest.", "Rest, then rasp."]
  }

  forward = Round { ..round, phase: :along }.targets()
  if forward.all(note => presses.any(press => is_on_time(press, note, beat))) {
    remarks.push("That was forward.")
  }

  for i, note in notes {
    nth = ["First", "Second", "Third", "Fourth", "Fifth", "Sixth", "Seventh", "Eighth"][i]
    if not presses.any(press => is_on_time(press, note, beat)) {
      remarks.push("Missed the {nth.lower_ascii()}.")
    }

    press = presses.get(i) else continue
    if 3 * (note.from - press.from) > beat { remarks.push("{nth} was early.") }
    if 3 * (press.from - note.from) > beat { remarks.push("{nth} was late.") }
    if 2 * (press.to - note.to) >= beat { remarks.push("{nth} too long.") }
    is_short = press.to < note.from + beat or presses.count(it => it.length() >= press.length()) > 1
    if round.notes()[i].bird == :owl and is_short { remarks.push("Hold the {nth.lower_ascii()}.") }
  }

  remarks
}

// The lesson after each of a slip along with the birds, and two once they have turned.
fn after_slips(kind: Kind, line: Index, pace: Pace, slips: [Slip]) -> List<Session> {
  var session = Session(kind, lines[line], pace, 0)
  var slipped = List<Session>()
  for is_exact in [false, true, true, true, false, false] {
    presses = with_slips(session.round, if is_exact { [] } else { slips })
    _ = play_pass(edit session, presses)
    if session.verdict_sound() == :knock { slipped.push(session) }
  }

  slipped
}

test "what the guide says of a slip is true of that pass" (line: Index, pace: Pace, slips: Slips) {
  for session in after_slips(each(Kind.solo, Kind.duet), line, pace, slips) {
    pass = session.last_pass else panic("a knock is for a pass")
    first_sentence = prompt_for(:playing(session), lessons[0]).spoken.cut('.').0
    expect true_remarks(pass).has("{first_sentence}.")
  }
}

// Words that tell the player how to play, and the way of facing for which they are right.
const directions: List<(Text, Facing)> = [
  ("rest after", :left), ("play along", :left), ("their way", :left), ("play forward", :left),
  ("line forward", :left), ("before its rasp", :right), ("rest, then", :right),
  ("other end", :right), ("once more, backward", :right),
]

test "the guide directs the player only for the way that they have to play next" (
  line: Index,
  slips: Slips,
) {
  for session in after_slips(each(Kind.solo, Kind.duet), line, :steady, slips) {
    Prompt { heading, detail, spoken, .. } = prompt_for(:playing(session), lessons[0])
    all_words = "{heading} {detail} {spoken}".lower_ascii()
    for (words, facing) in directions {
      if all_words.contains(words) { expect facing == session.round.phase.facing }
    }
  }
}
