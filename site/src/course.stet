// The order in which things happen in a lesson.
import ./birds { Facing }

pub const lamps_to_light = 3
const tries_per_turn = 2

pub type Kind = solo | duet | song | quarry

// `facing` is the way that the player's row faces. In a duet it stays, and a second row is the one
// that has turned. `is_played` is false where the player only listens.
pub table Phase | facing: Facing | has_turned: Bool | is_played: Bool {
  along         | :left          | false            | true
  backward      | :right         | true             | true
  answer        | :right         | true             | false
  melody        | :right         | true             | false
  duet          | :left          | true             | true
  chorus        | :left          | true             | false
}

// Each clean pass with the birds lights a lamp. `misses` counts the tries since they turned.
pub data Standing { phase: Phase = :along, lamps: Int = 0, misses: Int = 0 }

// Where the player stands after a pass through the line, or none if the lesson is over.
pub fn Standing.after(self, kind: Kind, is_clean: Bool) -> Standing? {
  // Only playing the line backward makes the birds sing it that way, and only that brings the
  // melody.
  claim (result?.phase == :answer) == (@phase == :backward and is_clean)
  claim (result?.phase == :melody) == (@phase == :answer)
  claim (result?.phase == :chorus) == (@phase == :duet and is_clean)
  claim (result is none) == (@phase is :melody | :chorus)

  // Playing along, a pass that isn't clean costs nothing. A clean one lights a lamp, and the third
  // lamp turns the birds.
  claim if @phase == :along and not is_clean { result == self }
  claim if @phase == :along and is_clean {
    result is some(next)
      and next.lamps == min(@lamps + 1, 3)
      and next.misses == 0
      and next.phase.has_turned == (next.lamps == 3)
      and (next.phase == :duet) == (next.lamps == 3 and kind == :duet)
  }

  // Once they have turned, the second miss turns them back, with one lamp left to light.
  claim if @phase is :backward | :duet and not is_clean {
    result is some(next)
      and if @misses < 1 {
        next.phase == @phase and next.misses == @misses + 1
      } else {
        next.phase == :along and next.lamps == 2
      }
  }

  match @phase {
    :along if not is_clean => self
    :along if @lamps + 1 < lamps_to_light => Standing { lamps: @lamps + 1 }
    :along if kind == :duet => Standing { phase: :duet, lamps: lamps_to_light }
    :along => Standing { phase: :backward, lamps: lamps_to_light }
    :backward | :duet if not is_clean => @after_miss()
    :backward => Standing { ..self, phase: :answer }
    :duet => Standing { ..self, phase: :chorus }
    :answer => Standing { ..self, phase: :melody }
    :melody | :chorus => none
  }
}

// Someone who has lost the line hears it again, and one clean pass turns the birds once more.
fn Standing.after_miss(self) -> Standing {
  if @misses + 1 < tries_per_turn { return Standing { ..self, misses: @misses + 1 } }
  Standing { phase: :along, lamps: lamps_to_light - 1 }
}
