// Carves new lines at random, for a player who wants more than the wall has.
import random { Rng }
import ./birds { Bird, Glyph, Pitch, is_worth_turning, notes }
import ./wall { Line }

const fewest_birds = 4
const most_birds = 7

table call_of(bird: Bird) -> Str {
  :owl     => "hoo"
  :chick   => "pip"
  :vulture => "kraa"
}

pub fn fresh_line(seed: Int) -> Line {
  claim notes(result.row, :left).map(note => note.start)
    != notes(result.row, :right).map(note => note.start)

  var rng = random.new(seed)
  loop {
    row = random_row(edit rng)

    // There would be nothing to do if the rhythm were the same from both ends.
    if is_worth_turning(row) {
      return Line { row, as_carved: calls(row), turned: calls(row.reversed()) }
    }
  }
}

// The tune wanders off from do by small steps, so that backward it comes home.
fn random_row(edit rng: Rng) -> List<Glyph> {
  var row = List<Glyph>(), degree = Int(Pitch.do)
  for _ in 0..fewest_birds + rng.below(most_birds - fewest_birds + 1) {
    row.push(Glyph { bird: Bird.all[rng.below(Bird.all.size)], pitch: Pitch.all[degree] })
    step = [-1, 1, 1, 2][rng.below(4)]
    degree += if 0 <= degree + step < Pitch.all.size { step } else { -step }
  }

  row
}

fn calls(row: [Glyph]) -> Text { "{row.map(glyph => call_of(glyph.bird)).join(" ")}." }
