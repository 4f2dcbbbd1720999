// The lines that a lesson lets be heard backward without their being played that way first.
fn given_away_by(lesson: Lesson) -> List<Int> {
  match lesson.id {
    "duet-5" => [5]
    "duet-7" => [7]
    "duet-8" => [8]
    "song" => [1, 2, 3, 4, 5, 6, 7, 8]
    else => []
  }
}

test "whichever lines have been turned, no lesson that gives away another is open or offered" {
  for subset in 0..256 {
    turned = [1, 2, 3, 4, 5, 6, 7, 8].filter(number => (subset >> (number - 1)) % 2 == 1)
    progress = Progress { passed: turned.map(number => "line-{number}") + ["quarry"] }
    for lesson in lessons {
      expect progress.is_open(lesson) == given_away_by(lesson).all(number => turned.has(number))
    }

    expect progress.is_open(progress.first_to_play())
  }
}
