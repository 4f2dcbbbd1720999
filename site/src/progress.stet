// Which lessons the player has passed.
import json { Json }
import ./lessons { Lesson, lessons }

pub data Progress { passed: List<Text> = [] }
pub Progress is Json

pub fn Progress.has_passed(self, lesson: Lesson) -> Bool { @passed.has(lesson.id) }

pub fn Progress.record(edit self, id: Text) {
  claim @passed.has(id)
  claim every earlier in old @passed { @passed.has(earlier) }

  if not @passed.has(id) { @passed.push(id) }
}

// Where a returning player picks up.
pub fn Progress.first_to_play(self) -> Lesson {
  lessons.first_where(lesson => not @has_passed(lesson)) else lessons[lessons.size - 1]
}

// The lesson beside `from`, where `step` is 1 or -1. The list wraps round at its ends.
pub fn Progress.beside(self, from: Lesson, step: Int) -> Lesson {
  place = lessons.find_where(lesson => lesson.id == from.id) else panic("every lesson is listed")
  lessons[(place + step).floor_mod(lessons.size)]
}
