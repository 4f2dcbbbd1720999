import ./birds { Bird }
import ./quarry { fresh_line }
import ./wall { lines }

test "the wall's lines have these pieces" {
  expect lines.map(line => piece_sizes(line.row))
    == [[3], [2, 4, 5], [2, 4], [2, 4, 6], [3, 5], [2, 4, 6, 7], [2, 5, 6], [3, 5, 7, 8]]
}

table spelling_of(bird: Bird) -> Str {
  :owl     => "OO"
  :chick   => "x"
  :vulture => "x."
}

fn is_same_from_both_ends(row: [Glyph]) -> Bool {
  beats = row.map(glyph => "{spelling_of(glyph.bird)}").join("")
  beats.bytes == beats.bytes.reversed()
}

// The rule in the owner's words, which compares taps, holds and rests and not the notes' starts.
fn sizes_by_the_rule(row: [Glyph]) -> List<Int> {
  var sizes = List<Int>(), size = 2
  while size < row.size {
    if is_same_from_both_ends(row[row.size - size..]) {
      size += 1
    } else {
      sizes.push(size)
      size += 2
    }
  }

  sizes + [row.size]
}

test "every row of up to eight birds has the pieces that the rule gives" {
  size = each(1..=8)
  for number in 0..3.pow(size) {
    row = List.filled_by(size, i => Glyph { bird: Bird.all[number / 3.pow(i) % 3], pitch: :do })
    expect piece_sizes(row) == sizes_by_the_rule(row)
  }
}

test "no piece of a quarry's line is the same from both ends" (seed: u32) {
  row = fresh_line(seed).row
  for size in piece_sizes(row) { expect not is_same_from_both_ends(last_birds(row, size)) }
}
