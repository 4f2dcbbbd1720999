// What the guide says about a pass through the line.
import ./birds { Facing }
import ./course { Standing, lamps_to_light }
import ./judge { Fault, verdict_on }
import ./round { Round }
import ./session { Pass }

// `spoken` is short enough to fit between two passes.
pub data Remark { shown: Text, spoken: Text = "" }

const ordinals = ["first", "second", "third", "fourth", "fifth", "sixth", "seventh", "eighth"]

// These have names so that the claims below still speak of them if they are reworded.
const too_many = Remark { shown: "That was a press too many.", spoken: "Too many." }

const rest_comes_first = Remark {
  shown: "The vulture’s rest now comes before its rasp.",
  spoken: "Rest, then rasp.",
}

// `next` is where the pass has left the player, since any advice is for the pass to come.
pub fn remark_on(pass: Pass, next: Standing) -> Remark? {
  claim if result?.spoken == too_many.spoken { pass.presses.size > pass.round.row.size }
  claim if result?.spoken == rest_comes_first.spoken { next.phase.facing == :right }

  if was_forward(pass) {
    advice = if next.phase.facing == :right { " Begin from the other end." } else { "" }
    return Remark { shown: "That was forward.{advice}", spoken: "That was forward." }
  }

  match pass.verdict {
    :listened => none
    :clean if pass.round.phase == :backward => Remark { shown: "Good.", spoken: "Good." }
    :clean => Remark {
      shown: "Clean. {lamps_to_light - next.lamps} more, and the birds will turn.",
    }
    :slipped(note, fault) => on_slip(pass, note, fault)
    :stray(note) if is_in_rest(pass, note) => on_rest(pass.round.phase.facing, next.phase.facing)
    // With no press to spare, the one that came before this note was meant for it.
    :stray(note) if pass.presses.size <= pass.round.row.size => on_slip(pass, note, :early)
    :stray(_) => too_many
  }
}

// Whether a backward try would have been clean if the birds hadn't turned.
fn was_forward(pass: Pass) -> Bool {
  along = Round { ..pass.round, phase: :along }
  pass.round.phase == :backward and verdict_on(pass.presses, along.targets(), along.pace) == :clean
}

fn on_slip(pass: Pass, index: Int, fault: Fault) -> Remark {
  ordinal = ordinals[index]
  note = "{ordinal} note, the {pass.round.notes()[index].bird.title}’s"
  capitalized = "{ordinal[..1].upper_ascii()}{ordinal[1..]}"
  match fault {
    :missed => Remark { shown: "You missed the {note}.", spoken: "Missed the {ordinal}." }
    :early => Remark { shown: "You were early on the {note}.", spoken: "{capitalized} was early." }
    :late => Remark { shown: "You were late on the {note}.", spoken: "{capitalized} was late." }
    :cut_short => Remark { shown: "Hold the {note}, for longer.", spoken: "Hold the {ordinal}." }
    :held_on => Remark { shown: "Let go of the {note}, sooner.", spoken: "{capitalized} too long." }
  }
}

fn on_rest(played: Facing, next: Facing) -> Remark {
  match (played, next) {
    (:left, _) => Remark {
      shown: "Leave a rest after the vulture’s rasp.",
      spoken: "Mind the rest.",
    }
    (:right, :left) => Remark {
      shown: "You played in the vulture’s rest.",
      spoken: "Mind the rest.",
    }
    (:right, :right) => rest_comes_first
  }
}

// Whether the stray press that came before a note fell in a rest.
fn is_in_rest(pass: Pass, note: Int) -> Bool {
  targets = pass.round.targets()
  rest_from = if note == 0 { 0 } else { targets[note - 1].to }
  rest_to = targets.get(note)?.from else pass.round.line_length()
  rest_from <= pass.presses[note].from + pass.round.pace.leeway() < rest_to
}
