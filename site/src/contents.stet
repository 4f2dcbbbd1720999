// The row of lessons to choose from.
import icons { Icon }
import ./game
import ./key
import ./lessons { Lesson, lessons }

pub view Contents() {
  <nav aria-label="Lessons">
    for lesson in lessons {
      <Entry lesson={lesson}/>
    }
  </nav>
}

view Entry(lesson: Lesson) {
  is_passed = game.progress.has_passed(lesson)
  is_open = game.progress.is_open(lesson)
  label =
    lesson.title + (if not is_open { ", locked" } else if is_passed { ", passed" } else { "" })

  <button
    class="plain"
    class.passed={is_passed}
    // A locked lesson can still take the focus, which shows its name.
    aria-disabled={not is_open}
    aria-label={label}
    data-tip={label}
    aria-current={if lesson.id == game.lesson.id { "step" } else { none }}
    on.click={
      if not is_open { return }
      game.open(lesson)
      key.take_focus()
    }
  >
    match lesson.kind {
      :solo => "{lesson.number}"
      :duet => <Icon name={icons.arrow_right_left}/>
      :song => <Icon name={icons.sunrise}/>
      :quarry => <Icon name={icons.infinity}/>
    }
  </button>
}
