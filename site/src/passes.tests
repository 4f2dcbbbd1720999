// Plays passes straight into a session, for tests that need no page.
import ./judge { Span, Verdict }
import ./session { Session }

pub fn spans(times: [(Int, Int)]) -> List<Span> { times.map(((from, to)) => Span { from, to }) }

// The presses are timed from the start of the line.
pub fn press_each(edit session: Session, presses: [Span]) {
  for press in presses {
    session.press(session.round.line_start() + press.from)
    session.release(session.round.line_start() + press.to)
  }
}

pub fn play_pass(edit session: Session, presses: [Span]) -> Verdict? {
  press_each(edit session, presses)
  _ = session.conclude(0)
  session.last_pass?.verdict
}
