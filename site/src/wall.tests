import ./birds { notes }

test "each bird has a word, and the turned reading has those words backward" {
  for line in lines {
    expect line.words().size == line.row.size
    expect words_in(line.turned) == line.words().reversed()
  }

  expect lines[0].words() == ["night", "follows", "day"]
}

test "no line has the same rhythm from both ends" {
  for line in lines {
    forward = notes(line.row, :left).map(note => note.start)
    expect notes(line.row, :right).map(note => note.start) != forward
  }
}
