// The row of lessons to choose from.
import ./game
import ./lessons { Lesson, lessons }

pub view Contents() {
  <nav aria-label="Lessons">
    for lesson in lessons {
      <Entry lesson={lesson}/>
    }
  </nav>
}

view Entry(lesson: Lesson) {
  is_passed = game.progress.has_passed(lesson)
  label = if is_passed { "{lesson.title}, passed" } else { lesson.title }

  <button
    class="plain"
    class.passed={is_passed}
    aria-label={label}
    aria-current={if lesson.id == game.lesson.id { "step" } else { none }}
    on.click={
      game.open(lesson)
      Window.focus("key")
    }
  >
    "{lesson.number}"
  </button>
}
