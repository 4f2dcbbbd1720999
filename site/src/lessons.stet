// The things to play, in the order in which they are offered.
import ./course { Kind }
import ./quarry { fresh_line }
import ./wall { Line, lines }

// `id` is saved with the player's progress. `brief` is shown and spoken before the lesson begins.
pub data Lesson { key id: Text, kind: Kind, number: Int = 0, title: Text, line: Line, brief: Text }

fn solo(number: Int, brief: Str) -> Lesson {
  Lesson {
    id: "line-{number}",
    kind: :solo,
    number,
    title: "Line {number}",
    line: lines[number - 1],
    brief,
  }
}

fn duet(number: Int, brief: Str) -> Lesson {
  Lesson { ..solo(number, brief), id: "duet-{number}", kind: :duet, title: "Duet on line {number}" }
}

pub const lessons: List<Lesson> = [
  solo(
    1,
    "After four claps, the birds sing. Hold the key for the owl’s long hoot, and tap it for each chick’s pip. Play along cleanly three times, then listen for footsteps.",
  ),
  solo(
    2,
    "Five birds this time. Notice how the line ends, because that is where you will have to begin.",
  ),
  solo(
    3,
    "Meet the vulture. Tap for its rasp, then rest for a beat. When the birds turn, the rest comes before the rasp.",
  ),
  solo(4, "An owl stands at each end, so only the middle will change."),
  solo(5, "Slow, then quick. Keep count through the rest: the drum never stops."),
  duet(
    5,
    "A second row has come to listen, and it remembers how you play. Only that row will turn. Keep playing forward, while it gives you back your own performance in reverse.",
  ),
  solo(
    6,
    "This line ends with the vulture’s rest. So, once it has turned, it begins with a silence.",
  ),
  solo(7, "Three birds, and then the same three again."),
  duet(
    7,
    "The lower row is listening again. When it turns, keep going forward, and don’t let your echo tempt you into the rests.",
  ),
  solo(8, "The last line is the longest. Listen as many times as you like."),
  duet(8, "One last duet. You and your echo set out from opposite ends, and cross in the middle."),
  Lesson {
    id: "song",
    kind: :song,
    title: "The morning song",
    line: lines[0],
    brief: "You have turned every line. The wall was carved as a lament, but it isn’t one any more. There is nothing to play: just listen.",
  },
  Lesson {
    id: "quarry",
    kind: :quarry,
    title: "The quarry",
    line: fresh_line(0),
    brief: "Here the birds are freshly carved, and each visit brings a new line. Learn it, and turn it.",
  },
]
