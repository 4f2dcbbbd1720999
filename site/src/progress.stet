// Which lessons the player has passed.
import json { Json }
import ./lessons { Lesson, lessons }
import ./wall { Line, lines }

pub data Progress { passed: List<Text> = [] }
pub Progress is Json

pub fn Progress.has_passed(self, lesson: Lesson) -> Bool { @passed.has(lesson.id) }

pub fn Progress.record(edit self, id: Text) {
  claim @passed.has(id)
  claim every earlier in old @passed { @passed.has(earlier) }
  claim every passed in @passed { passed == id or (old @passed).has(passed) }

  if not @passed.has(id) { @passed.push(id) }
}

// A duet or the song lets lines be heard backward, so they have to have been played that way first.
pub fn Progress.is_open(self, lesson: Lesson) -> Bool {
  match lesson.kind {
    :solo | :quarry => true
    :duet => @has_turned(lesson.line)
    :song => lines.all(line => @has_turned(line))
  }
}

fn Progress.has_turned(self, line: Line) -> Bool {
  lessons.any(lesson => lesson.kind == :solo and lesson.line == line and @has_passed(lesson))
}

// Where a returning player picks up.
pub fn Progress.first_to_play(self) -> Lesson {
  lessons.first_where(lesson => not @has_passed(lesson)) else lessons[lessons.size - 1]
}

// The open lesson nearest to `from`, where `step` is 1 or -1. The list wraps round at its ends.
pub fn Progress.beside(self, from: Lesson, step: Int) -> Lesson {
  claim @is_open(result)

  place = lessons.find_where(lesson => lesson.id == from.id) else panic("every lesson is listed")
  next = lessons[(place + step).floor_mod(lessons.size)]
  if @is_open(next) { next } else { @beside(next, step) }
}
