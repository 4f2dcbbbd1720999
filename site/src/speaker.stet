// The page's way to the player's ears. Tests put a fake in the browser's place.
import browser
import ./birds { Pitch }
import ./cue { Cue }
import ./hearing { Clocks, Output }
import ./synth { Synth }
import ./voices

// Times are milliseconds on the audio clock.
pub port Speaker {
  // Call this from a press or a click, before anything else. Returns false if there can be no
  // sound.
  wake() -> Bool

  // The time for which sound is now being made, which is ahead of what is being heard.
  now() -> Int

  // The time that was being heard at an event's or a frame's time stamp.
  heard_at(page_time: F64) -> Int
  play(cue: Cue)

  // Stops every cue, including those that are still to come.
  hush()
  start_pipe(pitch: Pitch)
  stop_pipe()
}

const longest_breath = 4.0
const hush_fade: voices.Curve = [(0.0, 1.0), (0.08, voices.silence)]

data Rig { context: AudioContext, synth: Synth, cues: GainNode, pipe: GainNode? = none }

// A browser allows sound only after a press or a click, so this is made for the first one.
var rig: Rig? = none

fn woken_rig() -> Rig { @rig else panic("the speaker is woken before it is used") }

pub data WebSpeaker {}

pub WebSpeaker is Speaker {
  fn wake(self) -> Bool {
    if not window.supports("AudioContext") { return false }
    if speaker.rig is none {
      context = AudioContext()
      synth = Synth(context)
      speaker.rig = Rig { context, cues: synth.open_valve(), synth }
    }

    resume(woken_rig().context)
    true
  }

  fn now(self) -> Int {
    (woken_rig().context.current_time * 1000.0).to_int() else panic("a clock's reading is finite")
  }

  fn heard_at(self, page_time: F64) -> Int { read_clocks(woken_rig().context).heard_at(page_time) }

  fn play(self, cue: Cue) {
    Rig { synth, cues, .. } = woken_rig()
    layers = voices.layers_of(cue.sound, F64(cue.length) / 1000.0)
    start = F64(cue.at) / 1000.0 - voices.lead_of(cue.sound)
    synth.play(layers, start, F64(cue.pan) / 100.0, cues)
  }

  fn hush(self) {
    if edit speaker.rig is some(rig) {
      rig.synth.close_valve(rig.cues, hush_fade)
      rig.cues = rig.synth.open_valve()
    }
  }

  fn start_pipe(self, pitch: Pitch) {
    if edit speaker.rig is some(rig) {
      valve = rig.synth.open_valve()
      rig.synth.play(voices.pipe(pitch, longest_breath), rig.context.current_time, 0.0, valve)
      rig.pipe = valve
    }
  }

  fn stop_pipe(self) {
    if edit speaker.rig is some(rig) {
      if rig.pipe.take() is some(valve) { rig.synth.close_valve(valve, voices.pipe_tail) }
    }
  }
}

action resume(context: AudioContext) {
  overlap if running

  await context.resume()
}

fn read_clocks(context: AudioContext) -> Clocks {
  device_latency = if context.supports("outputLatency") { context.output_latency } else { 0.0 }
  Clocks {
    audio: context.current_time * 1000.0,
    page: window.performance.now(),
    latency: (context.base_latency + device_latency) * 1000.0,
    output: latest_output(context),
  }
}

fn latest_output(context: AudioContext) -> Output? {
  stamp = context.get_output_timestamp()
  Output { audio: (try stamp.context_time) * 1000.0, page: try stamp.performance_time }
}
