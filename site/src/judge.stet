// Compares the player's presses with a line's notes. Times are in milliseconds, and are counted
// from the moment when the line's first beat is heard.

pub table Pace | title: Str | beat: Int {
  gentle       | "Gentle"   | 540
  steady       | "Steady"   | 450
  brisk        | "Brisk"    | 360
}

// How early or late a press may begin.
pub fn Pace.leeway(self) -> Int { @beat / 3 }

pub fn Pace.half_beat(self) -> Int { @beat / 2 }

// The time for which a note lasts, or for which the key was down.
pub data Span { from: Int, to: Int }

pub type Fault = missed | early | late | cut_short | held_on

pub type Verdict = clean | listened | slipped(note: Int, fault: Fault) | extra(before_note: Int)

// What is wrong with `press` as a way to play `note`, if anything.
pub fn fault_in(press: Span, note: Span, pace: Pace) -> Fault? {
  claim (result is none) == plays(press, note, pace.beat)

  error = press.from - note.from
  if error > pace.beat - pace.leeway() { return :missed }
  if error > pace.leeway() { return :late }
  if error < -pace.leeway() { return :early }
  if press.to >= note.to + pace.half_beat() { return :held_on }
  last_beat = note.to - pace.beat
  if last_beat > note.from and press.to < last_beat { return :cut_short }
  none
}

// A press plays a note if it begins within a third of a beat of it, and outlasts it by less than
// half a beat. A long note also has to be held into its last beat.
pub spec fn plays(press: Span, note: Span, beat: Int) -> Bool {
  is_on_time = -beat <= 3 * (press.from - note.from) <= beat
  is_held = note.to - note.from <= beat or press.to >= note.to - beat
  is_on_time and is_held and 2 * (press.to - note.to) < beat
}

// Judges one pass through a line, and names the first thing that went wrong.
pub fn verdict_on(presses: [Span], notes: [Span], pace: Pace) -> Verdict {
  spec is_each_played = presses.size == notes.size
    and every i in 0..notes.size { plays(presses[i], notes[i], pace.beat) }
  claim (result == :clean) == (presses.size > 0 and is_each_played)
  claim (result == :listened) == presses.is_empty()

  if presses.is_empty() { return :listened }
  for i, note in notes {
    press = presses.get(i) else return :slipped(i, :missed)
    if press.from <= note.from - pace.beat + pace.leeway() { return :extra(i) }
    if fault_in(press, note, pace) is some(fault) { return :slipped(i, fault) }
  }

  if presses.size > notes.size { :extra(notes.size) } else { :clean }
}
