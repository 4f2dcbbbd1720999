// The order in which things happen in a lesson.
import ./birds { Facing }

pub const lamps_to_light = 3
const tries_per_turn = 2

pub type Kind = solo | duet | song | quarry

// `facing` is the way that the player's row faces. In a duet it stays, and a second row is the one
// that has turned. `is_played` is false where the player only listens.
pub table Phase | facing: Facing | has_turned: Bool | is_played: Bool {
  along         | :left          | false            | true
  backward      | :right         | true             | true
  answer        | :right         | true             | false
  melody        | :right         | true             | false
  duet          | :left          | true             | true
  chorus        | :left          | true             | false
}

// Each clean pass with the birds lights a lamp. `misses` counts the tries since they turned. Once
// pieces have begun, `piece_index` says which is being played, where the shortest is 0.
pub data Standing {
  phase: Phase = :along,
  lamps: Int = 0,
  misses: Int = 0,
  has_turned_back: Bool = false,
  piece_index: Int? = none,
}

// Where the player stands after a pass through the line, or none if the lesson is over.
// `last_index` is that of the piece which is the whole line.
pub fn Standing.after(self, kind: Kind, last_index: Int, is_clean: Bool) -> Standing? {
  spec is_whole_line = (@piece_index else last_index) >= last_index
  spec turns_back = @phase.has_turned and result?.phase == :along

  // Only playing the whole line backward makes the birds sing it that way, and only that brings the
  // melody.
  claim (result?.phase == :answer) == (@phase == :backward and is_clean and is_whole_line)
  claim (result?.phase == :melody) == (@phase == :answer)
  claim (result?.phase == :chorus) == (@phase == :duet and is_clean)
  claim (result is none) == (@phase is :melody | :chorus)

  // Playing along, a pass that isn't clean costs nothing. A clean one lights a lamp, and the third
  // lamp turns the birds.
  claim if @phase == :along and not is_clean { result == self }
  claim if @phase == :along and is_clean {
    result is some(next)
      and next.lamps == min(@lamps + 1, 3)
      and next.misses == 0
      and next.phase.has_turned == (next.lamps == 3)
      and (next.phase == :duet) == (next.lamps == 3 and kind == :duet)
  }

  // Once they have turned, the second miss turns them back, with one lamp left to light.
  claim if @phase is :backward | :duet and not is_clean {
    result is some(next)
      and if @misses < 1 {
        next.phase == @phase and next.misses == @misses + 1
      } else {
        next.phase == :along and next.lamps == 2
      }
  }

  // So does a clean try at a piece that isn't the whole line.
  claim if @phase == :backward and is_clean and not is_whole_line {
    turns_back and result?.lamps == 2
  }

  // Pieces begin as they turn back for the second time. From then on, a clean try leads to the next
  // piece, and two misses to the one before. Nothing else changes the piece.
  claim if result is some(next) { next.has_turned_back == (@has_turned_back or turns_back) }
  claim if result is some(next) {
    match @piece_index {
      _ if not turns_back => next.piece_index == @piece_index
      none => next.piece_index == if @has_turned_back { some(0) } else { none }
      some(index) => next.piece_index is some(new)
        and new == if is_clean { index + 1 } else { max(index - 1, 0) }
    }
  }

  match @phase {
    :along if not is_clean => self
    :along if @lamps + 1 < lamps_to_light => Standing { ..self, lamps: @lamps + 1, misses: 0 }
    :along if kind == :duet => @turned(:duet)
    :along => @turned(:backward)
    :backward | :duet if not is_clean => @after_miss()
    :backward if @piece_index is some(index) and index < last_index => turned_back(index + 1)
    :backward => Standing { ..self, phase: :answer }
    :duet => Standing { ..self, phase: :chorus }
    :answer => Standing { ..self, phase: :melody }
    :melody | :chorus => none
  }
}

fn Standing.turned(self, phase: Phase) -> Standing {
  Standing { ..self, phase, lamps: lamps_to_light, misses: 0 }
}

// Someone who has lost the line hears it again, and someone who loses it once more hears less of
// it.
fn Standing.after_miss(self) -> Standing {
  if @misses + 1 < tries_per_turn { return Standing { ..self, misses: @misses + 1 } }
  match @piece_index {
    some(index) => turned_back(max(index - 1, 0))
    none if @has_turned_back => turned_back(0)
    none => turned_back(none)
  }
}

// One clean pass will turn the birds once more.
fn turned_back(piece_index: Int?) -> Standing {
  Standing { phase: :along, lamps: lamps_to_light - 1, has_turned_back: true, piece_index }
}
