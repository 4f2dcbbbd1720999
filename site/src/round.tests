import ./wall { lines }

// The third line is a chick, a vulture, a chick and an owl, which take six beats.
fn round_of(previous: Phase, phase: Phase) -> Round {
  Round { row: lines[2].row, pace: :steady, previous, phase, start: 1000 }
}

test "a line begins after a count of four, and after eight more beats if the birds turn" {
  expect round_of(:along, :along).line_start() == 2800
  expect round_of(:along, :backward).line_start() == 6400
  expect round_of(:backward, :backward).line_start() == 2800
  expect round_of(:backward, :along).line_start() == 6400
  expect round_of(:backward, :answer).line_start() == 1000
}

test "the targets follow the way that the birds face" {
  forward = round_of(:along, :along).targets().map(span => (span.from, span.to))
  turned = round_of(:along, :backward).targets().map(span => (span.from, span.to))
  expect forward == [(0, 450), (450, 900), (1350, 1800), (1800, 2700)]
  expect turned == [(0, 900), (900, 1350), (1800, 2250), (2250, 2700)]
}

test "the next round follows after a breath, or on a later beat if the page was held up" {
  round = round_of(:along, :along)
  expect round.next_start(5800) == 6400
  expect round.next_start(6401) == 6850
}

test "playing a turned line the old way never passes, however early or late it is played" {
  for line in lines {
    round = Round { ..round_of(:along, :along), row: line.row, pace: :brisk }
    turned = Round { ..round, phase: :backward }.targets()
    for shift in -900..900 by 10 {
      presses =
        round.targets().map(span => Span { from: span.from + shift, to: span.to + shift - 250 })
      expect verdict_on(presses, turned, :brisk) != :clean
    }
  }
}
