// Compares the player's presses with a line's notes. Times are in milliseconds, and are counted
// from the moment when the line's first beat is heard.

pub table Pace | title: Str | beat: Int {
  gentle       | "Gentle"   | 540
  steady       | "Steady"   | 450
  brisk        | "Brisk"    | 360
}

// How early or late a press may begin.
pub fn Pace.leeway(self) -> Int { @beat / 3 }

pub fn Pace.half_beat(self) -> Int { @beat / 2 }

// The time for which a note lasts, or for which the key was down.
pub data Span { from: Int, to: Int }

pub fn Span.length(self) -> Int { @to - @from }

// The owl's note is a hold, and the other birds' are taps.
pub fn is_hold(note: Span, pace: Pace) -> Bool { note.length() > pace.beat }

pub type Fault = missed | early | late | cut_short | held_on

// A `stray` press plays no note, since it comes long before the next one or after the last. It
// needn't be one too many: it may be in a rest, or that note played very early. remarks.stet tells
// which.
pub type Verdict = clean | listened | slipped(note: Int, fault: Fault) | stray(before_note: Int)

// What is wrong with `press` as a way to play `note`, if anything.
pub fn fault_in(press: Span, note: Span, pace: Pace) -> Fault? {
  claim (result is none) == plays(press, note, pace.beat)

  error = press.from - note.from
  if error > pace.beat - pace.leeway() { return :missed }
  if error > pace.leeway() { return :late }
  if error < -pace.leeway() { return :early }
  if press.to >= note.to + pace.half_beat() { return :held_on }
  if is_hold(note, pace) and press.to < note.to - pace.beat { return :cut_short }
  none
}

// A press plays a note if it begins within a third of a beat of it, and outlasts it by less than
// half a beat. A long note also has to be held into its last beat.
pub spec fn plays(press: Span, note: Span, beat: Int) -> Bool {
  is_on_time = -beat <= 3 * (press.from - note.from) <= beat
  is_held = note.to - note.from <= beat or press.to >= note.to - beat
  is_on_time and is_held and 2 * (press.to - note.to) < beat
}

// Whether note `i` is a long one whose press lasted no longer than some short note's.
spec fn is_outlasted(presses: [Span], notes: [Span], i: Int, beat: Int) -> Bool {
  notes[i].to - notes[i].from > beat and any j in 0..notes.size {
    notes[j].to - notes[j].from <= beat
      and presses[j].to - presses[j].from >= presses[i].to - presses[i].from
  }
}

// Judges one pass through a line, and names the first thing that went wrong. Holds are compared
// with taps only once nothing else is wrong.
pub fn verdict_on(presses: [Span], notes: [Span], pace: Pace) -> Verdict {
  spec is_each_played = presses.size == notes.size
    and every i in 0..notes.size { plays(presses[i], notes[i], pace.beat) }
  spec are_holds_longer = every i in 0..notes.size {
    not is_outlasted(presses, notes, i, pace.beat)
  }

  claim (result == :clean) == (presses.size > 0 and is_each_played and are_holds_longer)
  claim (result == :listened) == presses.is_empty()

  // If nothing else is wrong, the first hold that was too short is named.
  claim if is_each_played and not are_holds_longer {
    result is :slipped(named, :cut_short)
      and is_outlasted(presses, notes, named, pace.beat)
      and every i in 0..named { not is_outlasted(presses, notes, i, pace.beat) }
  }

  // Otherwise a note is named only for a slip of its own.
  claim if not is_each_played and result is :slipped(named, _) {
    named >= presses.size or not plays(presses[named], notes[named], pace.beat)
  }

  if presses.is_empty() { return :listened }
  for i, note in notes {
    press = presses.get(i) else return :slipped(i, :missed)
    if press.from <= note.from - pace.beat + pace.leeway() { return :stray(i) }
    if fault_in(press, note, pace) is some(fault) { return :slipped(i, fault) }
  }

  if presses.size > notes.size { return :stray(notes.size) }
  for i, note in notes {
    if not is_hold(note, pace) { continue }
    for j, other in notes {
      if not is_hold(other, pace) and presses[j].length() >= presses[i].length() {
        return :slipped(i, :cut_short)
      }
    }
  }

  :clean
}
