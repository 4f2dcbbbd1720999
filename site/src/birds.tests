fn row_of(birds: [Bird]) -> List<Glyph> { birds.map(bird => Glyph { bird, pitch: :do }) }

// Writes a letter for each beat that is sung, and a dot for each rest.
fn spelled(row: [Glyph], facing: Facing) -> Text {
  var beats = List<Text>.filled(beats_in(row), ".")
  for note in notes(row, facing) {
    for beat in note.start..note.end() { beats[beat] = note.bird.name.first_bytes(1) }
  }

  beats.join("")
}

test "the owl holds, the chick pips, and the vulture leaves a rest" {
  expect spelled(row_of([:owl, :vulture, :chick]), :left) == "oov.c"
}

test "a turned vulture rests before it rasps" {
  expect spelled(row_of([:owl, :vulture, :chick]), :right) == "c.voo"
  expect spelled(row_of([:chick, :vulture]), :right) == ".vc"
  expect spelled(row_of([:vulture, :vulture]), :right) == ".v.v"
}

test "any row, turned, spells its beats and its pitches backward" (row: List<Glyph>) {
  expect spelled(row, :right).bytes == spelled(row, :left).bytes.reversed()
  expect notes(row, :right).map(note => note.pitch) == row.reversed().map(glyph => glyph.pitch)
}
