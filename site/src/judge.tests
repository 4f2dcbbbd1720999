import ./passes { spans }

// At the steady pace a beat is 450 ms. These are an owl, a vulture with its rest, and a chick.
const line = [
  Span { from: 0, to: 900 },
  Span { from: 900, to: 1350 },
  Span { from: 1800, to: 2250 },
]

fn judged(presses: [(Int, Int)]) -> Verdict { verdict_on(spans(presses), line, :steady) }

test "a hold and two taps play the line, and no presses are only listening" {
  expect judged([(0, 700), (900, 980), (1800, 1850)]) == :clean
  expect judged([]) == :listened
}

test "a press may be a third of a beat out, and no more" {
  expect judged([(-150, 700), (1050, 1100), (1650, 1660)]) == :clean
  expect judged([(-151, 700), (900, 980), (1800, 1850)]) == :slipped(0, :early)
  expect judged([(0, 700), (1051, 1100), (1800, 1850)]) == :slipped(1, :late)
}

test "the owl has to be held into its second beat" {
  expect judged([(0, 450), (900, 980), (1800, 1850)]) == :clean
  expect judged([(0, 449), (900, 980), (1800, 1850)]) == :slipped(0, :cut_short)
}

test "a rest can't be tapped in, or held through" {
  expect judged([(0, 700), (900, 980), (1350, 1400), (1800, 1850)]) == :stray(2)
  expect judged([(0, 700), (900, 1574), (1800, 1850)]) == :clean
  expect judged([(0, 700), (900, 1575), (1800, 1850)]) == :slipped(1, :held_on)
}

test "a note that is left out, or one too many, is named" {
  expect judged([(0, 700), (1800, 1850)]) == :slipped(1, :missed)
  expect judged([(0, 700), (900, 980)]) == :slipped(2, :missed)
  expect judged([(0, 700), (900, 980), (1800, 1850), (2250, 2300)]) == :stray(3)
}

test "the owl has to outlast every tap, and a tie is a slip" {
  expect judged([(0, 600), (900, 1499), (1800, 2399)]) == :clean
  expect judged([(0, 600), (900, 1500), (1800, 1850)]) == :slipped(0, :cut_short)
  expect judged([(0, 600), (900, 980), (1800, 2400)]) == :slipped(0, :cut_short)
}

test "any other slip is named before an owl that a tap outlasted" {
  expect judged([(0, 500), (900, 1500), (1960, 2000)]) == :slipped(2, :late)
  expect judged([(0, 500), (900, 1575), (1800, 1850)]) == :slipped(1, :held_on)
  expect judged([(0, 500), (900, 1500)]) == :slipped(2, :missed)
  expect judged([(0, 500), (900, 1500), (1800, 1850), (2250, 2300)]) == :stray(3)
}

test "the first owl that was too short is named, and owls aren't compared with each other" {
  owls = [0, 900, 1800].map(from => Span { from, to: from + 900 })
  holds = spans([(0, 800), (900, 1500), (1800, 2300)])
  (chick, tap) = (Span { from: 2700, to: 3150 }, Span { from: 2700, to: 3350 })
  expect verdict_on(holds, owls, :steady) == :clean
  expect verdict_on(holds + [tap], owls + [chick], :steady) == :slipped(1, :cut_short)
}
