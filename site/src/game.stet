// The game's state. It passes the key and the clock to the session, and the session's sounds to the
// speaker.
import storage
import ./birds { Bird, Facing }
import ./cue { Cue }
import ./grip { Finger, Grip }
import ./guide { Stage, may_speak, prompt_for }
import ./lessons { Lesson }
import ./narrator { Narrator }
import ./options
import ./progress { Progress }
import ./quarry { fresh_line }
import ./scene { scene_at }
import ./score { cues_for }
import ./session { Session }
import ./speaker { Speaker }

// A sound has to be scheduled this many milliseconds ahead, to be sure of starting on time.
const notice = 80
const opening_pause = 500

// A press can reach the page after a frame that came later than it did, above all if the page has
// been held up. So a pass that lacks some gets this many milliseconds for them to arrive.
const wait_for_presses = 100

live saved_progress = storage.slot("progress", Progress {})
pub live progress = @saved_progress.value

pub var stage = Stage.asleep
pub var lesson = @progress.first_to_play()

pub var is_in_settings = false

var grip = Grip()
pub live is_key_down = @grip.is_down()

// The moment of the music that was reaching the player's ears at the latest frame.
var heard = 0

live pace = options.chosen.pace
live helps_in_pieces = options.chosen.helps_in_pieces
pub live is_playing = @stage is :playing(_)

pub live line = match @stage {
  :playing(session) | :paused(session) => session.line
  else => @lesson.line
}

// The song's birds stand turned, but not for the player to follow.
pub live way_to_play = match @stage {
  :playing(session) | :paused(session) | :finished(session) if session.kind != :song =>
    session.round.phase.facing
  else => Facing.left
}

pub live scene = scene_at(@stage, @heard)
pub live prompt = prompt_for(@stage, @lesson)

// The settings keep the space bar for themselves, so the guide waits until they have closed.
live can_speak = may_speak(@stage, @heard) and not @is_in_settings
pub live speech = if @can_speak { @prompt.spoken } else { "" }

fn heard_at(time_stamp: F64) -> Int { Speaker.heard_at(time_stamp) - options.chosen.delay }

fn sound(cue: Cue) {
  Speaker.play(if options.chosen.has_one_speaker { Cue { ..cue, pan: 0 } } else { cue })
}

// The one key plays the line, and also does whatever comes next, so that no one has to look.
pub fn press_key(finger: Finger, time_stamp: F64) {
  was_down = @is_key_down
  if not @grip.land(finger, time_stamp) { return }
  if was_down { end_press(time_stamp) }
  if @stage is :playing(session) { blow(session, heard_at(time_stamp)) } else { go_on() }
}

fn blow(take session: Session, time: Int) {
  Speaker.start_pipe(session.pipe_pitch(time))
  session.press(time)
  @stage = :playing(session)
}

pub fn release_key(finger: Finger, time_stamp: F64) {
  if @grip.lift(finger) { end_press(time_stamp) }
}

fn end_press(time_stamp: F64) {
  Speaker.stop_pipe()
  if not @is_playing { return }
  time = heard_at(time_stamp)
  if edit @stage is :playing(session) { session.release(time) }
}

pub fn go_on() {
  if not wake() { return }
  match @stage {
    :asleep | :soundless => open(@lesson)
    :briefing => begin()
    :playing(_) => {}
    :paused(session) if session.helps_in_pieces != @helps_in_pieces => begin()
    :paused(session) => resume(session)
    :finished(_) if @lesson.kind == :quarry => open(@lesson)
    :finished(_) => browse(1)
  }
}

fn wake() -> Bool {
  has_sound = Speaker.wake()
  if not has_sound { @stage = :soundless }
  has_sound
}

pub fn open(chosen: Lesson) {
  if not wake() { return }
  Speaker.hush()
  @lesson = chosen
  if chosen.kind == :quarry { @lesson.line = fresh_line(Random.below(1_000_000_000)) }
  @stage = :briefing
}

// A slip of the hand onto an arrow key doesn't end a lesson that is being played.
pub fn browse(step: Int) {
  if not @is_playing { open(@progress.beside(@lesson, step)) }
}

fn begin() {
  start = Speaker.now() + opening_pause
  play(Session(@lesson.kind, @lesson.line, @pace, start, helps_in_pieces: @helps_in_pieces))
}

fn play(take session: Session) {
  sound_round(session)
  @stage = :playing(session)
}

fn resume(take session: Session) {
  session.start_round_again(Speaker.now() + opening_pause, @pace)
  play(session)
}

// This ends any press, since the pass will begin again without it.
pub fn pause() {
  if @is_key_down { Speaker.stop_pipe() }
  @grip = Grip()
  :playing(session) = @stage else return
  Speaker.hush()
  @stage = :paused(session)
}

pub fn open_settings() {
  pause()
  @is_in_settings = true
}

pub fn close_settings() { @is_in_settings = false }

fn sound_round(session: Session) {
  if session.verdict_cue() is some(verdict) { sound(verdict) }
  for cue in cues_for(session.round) { sound(cue) }
}

pub fn hear_bird(bird: Bird) {
  if not wake() { return }
  sound(Cue {
    sound: :song(bird, :sol),
    at: Speaker.now() + notice,
    length: bird.sung * @pace.beat,
  })
}

task follow_the_music {
  run while @is_playing

  var overdue_since: Int? = none
  loop {
    frame_time = await Window.next_frame()
    @heard = heard_at(frame_time)
    if @stage is :playing(session) and @heard >= session.round.deadline() {
      since = overdue_since else @heard
      must_wait = session.lacks_presses() and @heard < since + wait_for_presses
      overdue_since = if must_wait { since } else { none }
      if not must_wait { conclude(session) }
    }
  }
}

fn conclude(take session: Session) {
  earliest = Speaker.now() + notice
  if session.conclude(earliest) {
    // A lesson counts as soon as there is nothing left to play, even if its ending isn't heard out.
    if not session.round.phase.is_played { record_lesson() }
    play(session)
  } else if session.next_verse(earliest) is some(verse) {
    play(verse)
  } else {
    record_lesson()
    @stage = :finished(session)
  }
}

fn record_lesson() {
  id = @lesson.id
  @saved_progress.change(it => it.record(id))
}

// A hidden page gets no frames, and a key that is let go in another window is never reported.
task pause_when_away {
  loop {
    await Window.wait_for(["blur", "visibilitychange"])
    pause()
  }
}

task narrate {
  restart on @speech, options.chosen.is_spoken

  Narrator.say(if options.chosen.is_spoken { @speech } else { "" })
}
