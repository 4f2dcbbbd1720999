// The pieces in which a line is taught to someone who is stuck. Each is the line's last few birds.
import ./birds { Glyph, Row, is_worth_turning }

const birds_per_step = 2

// How many birds each piece has, from the shortest to the whole line.
pub fn piece_sizes(row: Row) -> List<Int> {
  claim result.last() == row.size
  claim every i in 0..result.size - 1 {
    2 <= result[i] < row.size and is_worth_turning(last_birds(row, result[i]))
  }

  // A piece has two more birds than the one before, and goes past that only while it is the same
  // from both ends. The whole line may come sooner.
  claim every i, size in result {
    due = (if i == 0 { 0 } else { result[i - 1] }) + 2
    (size >= due or size == row.size)
      and every fewer in 1..size { fewer < due or not is_worth_turning(last_birds(row, fewer)) }
  }

  var sizes = List<Int>()
  for size in 1..row.size {
    is_due = size >= (sizes.last() else 0) + birds_per_step
    if is_due and is_worth_turning(last_birds(row, size)) { sizes.push(size) }
  }

  sizes + [row.size]
}

pub fn last_birds(row: [Glyph], count: Int) -> [Glyph] { row[row.size - count..] }
