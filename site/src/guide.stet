// What the page shows and says at each stage of the game.
import ./lessons { Lesson }
import ./remarks { Remark, remark_on }
import ./session { Session }
import ./wall { Line, lines }

pub type Stage =
  | asleep
  | soundless
  | briefing
  | playing(Session)
  | paused(Session)
  | finished(Session)

// `key_does` labels the one key. `spoken` is read aloud, unless it is empty.
pub data Prompt { heading: Text, detail: Text, key_does: Text = "Tap and hold", spoken: Text = "" }

pub fn prompt_for(stage: Stage, lesson: Lesson) -> Prompt {
  match stage {
    :asleep => Prompt {
      heading: "Hieroglyphs are read from the end that the birds face",
      detail: "These birds sing a rhythm. Play along with one key, and when you hear them turn round, play it backward. Turn your sound on. You won’t need your eyes.",
      key_does: "Wake the birds",
    }
    :soundless => waiting(
      "No sound",
      "This browser can’t make sound, and the game is played by ear.",
      "Try again",
    )
    :briefing => waiting(lesson.title, lesson.brief, "Begin")
    :playing(session) if session.round.has_walk() => after_a_walk(session)
    :playing(session) => standing_still(session)
    :paused(_) => waiting("Paused", "The birds will take it from the top of this pass.", "Carry on")
    :finished(_) => ending(lesson)
  }
}

// The guide falls silent halfway through the count, so that it never talks over the line.
pub fn may_speak(stage: Stage, heard: Int) -> Bool {
  :playing(session) = stage else return true
  heard < session.round.line_start() - 2 * session.round.pace.beat
}

const numbers = ["one", "two", "three", "four", "five", "six", "seven"]

// There is nothing to name until pieces have begun, or if the whole line is the only one.
pub fn piece_name(session: Session) -> Text? {
  if session.standing.piece_index is none or session.piece_sizes.size == 1 { return none }
  if session.round.silent.is_empty() { return "The whole line" }
  "Last {numbers[session.round.row.size - 1]} birds"
}

fn waiting(heading: Str, detail: Str, key_does: Str) -> Prompt {
  Prompt {
    heading,
    detail,
    key_does,
    spoken: "{heading}. {detail} Press the key to {key_does.lower_ascii()}.",
  }
}

fn ending(lesson: Lesson) -> Prompt {
  Line { as_carved, turned, .. } = lesson.line
  match lesson.kind {
    :solo | :quarry =>
      waiting("You turned it", "It said, “{as_carved}” Now it says, “{turned}”", "Go on")
    :duet => waiting(
      "You met yourself coming back",
      "You played, “{as_carved}” Your echo answered, “{turned}”",
      "Go on",
    )
    :song => Prompt {
      heading: "The whole wall, from its other end",
      detail: "Not one word was changed. It was only a matter of which way the birds face.",
      key_does: "Go on",
      spoken: "The wall now says: {lines.map(line => line.turned).join(" ")} Press the key to go on.",
    }
  }
}

fn after_a_walk(session: Session) -> Prompt {
  match session.round.phase {
    :along => turning_back(session)
    :duet => Prompt {
      heading: "One row turns round",
      detail: "After four claps, play the line forward. The lower row plays your last pass backward.",
      spoken: "One row turns. You play forward.",
    }
    else => Prompt {
      heading: "The birds turn round",
      detail: "After four stamps, play the line from its other end. They won’t help you.",
      // After the first line, the footsteps can do most of the telling.
      spoken: if session.line == lines[0] {
        "After four stamps, play it backward."
      } else {
        "Backward."
      },
    }
  }
}

fn turning_back(session: Session) -> Prompt {
  remark = latest_remark(session) else Remark { shown: "" }
  news = piece_name(session) else "They turn back"
  Prompt {
    heading: "The birds turn back",
    detail: "{remark.shown} Play it their way once more.".trim(),
    spoken: "{remark.spoken} {news}. Play along.".trim(),
  }
}

fn standing_still(session: Session) -> Prompt {
  remark = latest_remark(session)
  nudge = Remark { shown: "The birds are waiting. Begin after the count.", spoken: "Your turn." }
  welcome = Remark { shown: "Listen for as long as you like, and join in after any four claps." }
  match session.round.phase {
    :along => playing("Play along", remark else welcome)
    :backward => playing("Once more, backward", remark else nudge)
    :duet => playing("Once more, against your echo", remark else nudge)
    :answer => listening("That’s it", "Now the birds sing it your way.")
    :melody if session.kind == :song => listening(session.line.turned, "The morning song")
    :melody => listening("The hidden melody", "It was in the same notes all along.")
    :chorus => listening("Both ways at once", "The line is its own accompaniment.")
  }
}

fn playing(heading: Str, remark: Remark) -> Prompt {
  Prompt { heading, detail: remark.shown, spoken: remark.spoken }
}

fn listening(heading: Str, detail: Str) -> Prompt { Prompt { heading, detail, key_does: "Listen" } }

fn latest_remark(session: Session) -> Remark? { remark_on(try session.last_pass, session.standing) }
