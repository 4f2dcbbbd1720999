import ./passes { play_pass, press_each, spans }
import ./wall { lines }

// The first line is an owl and two chicks, and a beat is 450 ms.
const forward = spans([(0, 700), (900, 980), (1350, 1430)])
const backward = spans([(0, 80), (450, 530), (900, 1600)])

fn turned_session() -> Session {
  var session = Session(:solo, lines[0], :steady, 500)
  for _ in 0..3 { _ = play_pass(edit session, forward) }

  session
}

test "once the birds have turned, only the reversed line is clean" {
  var session = turned_session()
  expect play_pass(edit session, forward) == :slipped(0, :held_on)
  expect session.verdict_sound() == :knock
  expect play_pass(edit session, backward) == :clean
  expect session.verdict_sound() == :bell(4) and session.round.phase == :answer
}

test "tapping with the count is harmless, but holding the key on from it isn't" {
  var session = Session(:solo, lines[0], :steady, 0)
  expect play_pass(edit session, spans([(-900, -820), (-300, -250)]) + forward) == :clean
  expect play_pass(edit session, spans([(-450, 700), (900, 980), (1350, 1430)])) == :stray(0)
  expect play_pass(edit session, spans([(-450, -400)])) == :listened
  expect session.verdict_sound() is none
}

// The sixth line takes ten beats, and its last, from 4050 to 4500, is a rest.
const sixth = spans([
  (0, 700), (900, 980), (1350, 1430), (1800, 2500), (2700, 2780), (3150, 3230), (3600, 3680),
])

test "a tap anywhere in a closing rest spoils the pass, and one in the breath after it doesn't" {
  var session = Session(:solo, lines[5], :steady, 0)
  for tap in [4050, 4274, 4275, 4400, 4499, 4500, 4724] {
    expect play_pass(edit session, sixth + spans([(tap, tap + 20)])) == :stray(7)
  }

  expect play_pass(edit session, sixth + spans([(4725, 4745)])) == :clean
}

test "an opening rest can't be tapped in, or held through from the count" {
  var session = Session(:solo, lines[5], :steady, 0)
  for _ in 0..3 { _ = play_pass(edit session, sixth) }

  turned = spans([
    (450, 530), (900, 980), (1350, 1430), (1800, 2500), (2700, 2780), (3150, 3230), (3600, 4300),
  ])
  (stray, verdict) = each(
    ((0, 20), Verdict.stray(0)),
    ((260, 280), Verdict.slipped(0, :early)),
    ((-450, 225), Verdict.stray(0)),
  )
  expect play_pass(edit session, spans([stray]) + turned) == verdict
  expect play_pass(edit session, spans([(-450, 224)]) + turned) == :clean
}

test "a key that is held past a verdict spoils that pass, and the next if it lasts into its line" {
  var session = turned_session()
  press_each(edit session, backward[..2])
  session.press(session.round.line_start() + 900)
  expect play_pass(edit session, []) == :slipped(2, :held_on)
  (let_go, verdict) = each((-2000, Verdict.clean), (224, Verdict.clean), (225, Verdict.stray(0)))
  session.release(session.round.line_start() + let_go)
  expect play_pass(edit session, backward) == verdict
}

test "starting a round again forgets its presses, and repeats its walk" {
  var session = turned_session()
  press_each(edit session, backward[..1])
  session.start_round_again(90_000, :steady)
  expect session.round.line_start() == 95_400
  expect play_pass(edit session, backward) == :clean
}

test "the pipe takes the pitch of the nearest bird" {
  session = Session(:solo, lines[0], :steady, 0)
  expect [1700, 2600, 3200].map(heard => session.pipe_pitch(heard)) == [:high_do, :la, :sol]
}

// A pass may first be broken off, after it has been played perfectly, for each of some new paces.
data Step { new_paces: List<Pace>, is_clean: Bool }

test "a lesson takes the same course however often the pace changes" (steps: List<Step>) {
  var steady = Session(each(Kind.solo, Kind.duet), lines[7], :steady, 0)
  var changing = copy steady
  for step in steps {
    for pace in step.new_paces {
      press_each(edit changing, changing.round.targets())
      changing.start_round_again(changing.round.end(), pace)
      expect changing.round.pace == pace
    }

    if step.is_clean {
      press_each(edit steady, steady.round.targets())
      press_each(edit changing, changing.round.targets())
    }

    expect changing.conclude(0) == steady.conclude(0)
    expect changing.standing == steady.standing and changing.round.row == steady.round.row
    expect changing.round.has_walk() == steady.round.has_walk()
  }
}
