// The inscription. Each bird stands for a word and a pitch. As it is carved, the wall is a lament.
// The words and the tunes were written from the other end, where they make a morning song.
import ./birds { Bird, Glyph, Pitch, Row }

pub data Line { row: Row, as_carved: Text, turned: Text }

// The word for each bird, from left to right.
pub fn Line.words(self) -> List<Text> { words_in(@as_carved) }

fn words_in(sentence: Str) -> List<Text> {
  bare = sentence.lower_ascii().replace(",", "").replace(";", "").replace(".", "")
  bare.split(' ').list().map(word => "{word}")
}

fn row_of(birds: [Bird], pitches: [Pitch]) -> Row {
  List.filled_by(birds.size, i => Glyph { bird: birds[i], pitch: pitches[i] })
}

pub const lines: List<Line> = [
  Line {
    row: row_of([:owl, :chick, :chick], [:high_do, :la, :sol]),
    as_carved: "Night follows day.",
    turned: "Day follows night.",
  },
  Line {
    row: row_of([:owl, :chick, :chick, :owl, :chick], [:mi, :re, :mi, :sol, :la]),
    as_carved: "Desert, not river, lies ahead.",
    turned: "Ahead lies river, not desert.",
  },
  Line {
    row: row_of([:chick, :vulture, :chick, :owl], [:do, :low_la, :re, :mi]),
    as_carved: "Song slowly becomes stone.",
    turned: "Stone becomes, slowly, song.",
  },
  Line {
    row: row_of(
      [:owl, :vulture, :chick, :chick, :chick, :owl],
      [:sol, :la, :high_do, :la, :sol, :mi],
    ),
    as_carved: "Sleep, never wake; forget, never remember.",
    turned: "Remember, never forget; wake, never sleep.",
  },
  Line {
    row: row_of([:owl, :owl, :vulture, :chick, :chick], [:do, :mi, :sol, :la, :high_do]),
    as_carved: "Alone, not together, we sing.",
    turned: "Sing we together, not alone.",
  },
  Line {
    row: row_of(
      [:owl, :chick, :chick, :owl, :chick, :chick, :vulture],
      [:high_re, :high_do, :la, :high_do, :la, :sol, :mi],
    ),
    as_carved: "Sorrow after joy, as drought after flood.",
    turned: "Flood after drought, as joy after sorrow.",
  },
  Line {
    row: row_of(
      [:vulture, :chick, :owl, :vulture, :chick, :owl],
      [:sol, :sol, :la, :high_do, :high_re, :high_mi],
    ),
    as_carved: "Winter outsings spring; grief outlives love.",
    turned: "Love outlives grief; spring outsings winter.",
  },
  Line {
    row: row_of(
      [:owl, :chick, :vulture, :chick, :chick, :owl, :vulture, :chick],
      [:high_do, :high_re, :high_mi, :high_do, :la, :high_do, :sol, :mi],
    ),
    as_carved: "Silent, never singing, away, not home, we fly.",
    turned: "Fly we home, not away, singing, never silent.",
  },
]
