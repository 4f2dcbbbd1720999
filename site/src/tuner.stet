// A button that measures the sound's delay by ear.
import ./cue { Cue }
import ./options { Options, least_delay, most_delay }
import ./speaker { Speaker }
import ./tuning { clap_count, clap_gap, measured_delay }

pub view Tuner() {
  var first_clap: Int? = none
  var taps = List<Int>()
  var outcome = ""

  fn begin() {
    if @first_clap is none and Speaker.wake() {
      @first_clap = play_claps()
      @taps = []
      @outcome = "Listening…"
    }
  }

  fn tap(time_stamp: F64) {
    if @first_clap is some(start) { @taps.push(time_since(start, time_stamp)) }
  }

  task listen {
    run while @first_clap is not none

    await sleep(Duration.from_ms((clap_count + 3) * clap_gap))
    @outcome = adopt(measured_delay(@taps))
    @first_clap = none
  }

  <div class="row">
    <button
      type="button"
      id="tuner"
      // A finger that has come to scroll makes no click, and the browser cancels its tap.
      on.click={begin()}
      on.pointerdown={tap(event.time_stamp)}
      on.pointercancel={_ = @taps.pop()}
      on.keydown={if event.key is " " | "Enter" and not event.repeat { tap(event.time_stamp) }}
    >
      if @first_clap is none { "Measure the delay" } else { "Tap here with each clap" }
    </button>
    <small role="status">{@outcome}</small>
  </div>
}

// This leaves out the delay that is set now, which is about to be replaced.
fn time_since(start: Int, time_stamp: F64) -> Int { Speaker.heard_at(time_stamp) - start }

// Returns the time of the first.
fn play_claps() -> Int {
  start = Speaker.now() + clap_gap
  for clap in 0..clap_count {
    Speaker.play(Cue { sound: :clap(false), at: start + clap * clap_gap })
  }

  start
}

fn adopt(measured: Int?) -> Text {
  delay = (measured else return "Too few steady taps. Try again.").clamp(least_delay, most_delay)
  options.choose(Options { ..options.chosen, delay })
  "Set to {delay} ms."
}
