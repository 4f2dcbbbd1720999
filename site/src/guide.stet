// What the page shows and says at each stage of the game.
import ./lessons { Lesson }
import ./remarks { Remark, remark_on }
import ./session { Session }
import ./wall { lines }

pub type Stage =
  | asleep
  | soundless
  | briefing
  | playing(Session)
  | paused(Session)
  | finished(Session)

// `key_does` labels the one key. `spoken` is read aloud, unless it is empty.
pub data Prompt { heading: Text, detail: Text, key_does: Text = "Tap and hold", spoken: Text = "" }

pub fn prompt_for(stage: Stage, lesson: Lesson) -> Prompt {
  match stage {
    :asleep => Prompt {
      heading: "Hieroglyphs are read from the end that the birds face",
      detail: "These birds sing a rhythm. Play along with one key, and when you hear them turn round, play it backward. Turn your sound on. You won’t need your eyes.",
      key_does: "Wake the birds",
    }
    :soundless => waiting(
      "No sound",
      "This browser can’t make sound, and the game is played by ear.",
      "Try again",
    )
    :briefing => waiting(lesson.title, lesson.brief, "Begin")
    :playing(session) => during(session)
    :paused(_) => waiting("Paused", "The birds will take it from the top of this pass.", "Carry on")
    :finished(_) => waiting(
      "You turned it",
      "It said, “{lesson.line.as_carved}” Now it says, “{lesson.line.turned}”",
      "Go on",
    )
  }
}

// The guide falls silent halfway through the count, so that it never talks over the line.
pub fn may_speak(stage: Stage, heard: Int) -> Bool {
  :playing(session) = stage else return true
  heard < session.round.line_start() - 2 * session.round.pace.beat
}

fn waiting(heading: Str, detail: Str, key_does: Str) -> Prompt {
  Prompt {
    heading,
    detail,
    key_does,
    spoken: "{heading}. {detail} Press the key to {key_does.lower_ascii()}.",
  }
}

fn during(session: Session) -> Prompt {
  remark = latest_remark(session)
  match session.round.phase {
    :along if session.round.has_walk() => Prompt {
      heading: "The birds turn back",
      detail: "{remark?.shown else ""} Play it their way once more.".trim(),
      spoken: "They turn back. Play along.",
    }
    :along => Prompt {
      heading: "Play along",
      detail: remark?.shown
        else "Listen for as long as you like, and join in after any four claps.",
      spoken: remark?.spoken else "",
    }
    :backward if session.round.has_walk() => Prompt {
      heading: "The birds turn round",
      detail: "After four stamps, play the line from its other end. They won’t help you.",
      // After the first line, the footsteps can do most of the telling.
      spoken: if session.line == lines[0] {
        "After four stamps, play it backward."
      } else {
        "Backward."
      },
    }
    :backward => Prompt {
      heading: "Once more, backward",
      detail: remark?.shown else "The birds are waiting for you. Begin after the four stamps.",
      spoken: remark?.spoken else "Your turn.",
    }
    :answer => Prompt {
      heading: "That’s it",
      detail: "Now the birds sing it your way.",
      key_does: "Listen",
    }
    :melody => Prompt {
      heading: "The hidden melody",
      detail: "It was in the same notes all along.",
      key_does: "Listen",
    }
  }
}

fn latest_remark(session: Session) -> Remark? {
  remark_on(try session.last_pass, session.standing.lamps)
}
