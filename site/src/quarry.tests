test "a fresh line has a word for each bird, and is worth turning" (seed: u32) {
  line = fresh_line(seed)
  turned = notes(line.row, :right)
  expect 4 <= line.row.size <= 7 and line.words().size == line.row.size
  expect turned.map(note => note.start) != notes(line.row, :left).map(note => note.start)
  expect turned.last()?.pitch == :do
}
