// The dialog in which the settings are chosen.
import widgets/dialog
import ./judge { Pace }
import ./options { Delay, Options, choose, least_delay, most_delay }
import ./speaker { Speaker }
import ./tuner { Tuner }

pub view OptionsDialog(on.close) {
  // The tuner's claps may still be playing.
  fn close() {
    Speaker.hush()
    on.close()
  }

  chosen = options.chosen

  <dialog.Dialog aria-label="Settings" on.close={close()}>
    <div class="stack">
      <h2>"Settings"</h2>
      <label>
        "Pace"
        <select
          aria-label="Pace"
          value={chosen.pace}
          on.change={choose(Options { ..chosen, pace: value })}
        >
          for pace in Pace.all {
            <option value={pace.name}>{pace.title}</option>
          }
        </select>
        <small>"Changing the pace keeps your place."</small>
      </label>
      <Switch
        name="Spoken guide"
        hint="Says what to do, and what went wrong."
        is_on={chosen.is_spoken}
        on.flip={choose(Options { ..chosen, is_spoken: value })}
      />
      <Switch
        name="Help in pieces"
        hint="If you get stuck, teaches the line a few birds at a time. Changing this starts the lesson afresh."
        is_on={chosen.helps_in_pieces}
        on.flip={choose(Options { ..chosen, helps_in_pieces: value })}
      />
      <Switch
        name="One speaker"
        hint="Puts every sound in the middle."
        is_on={chosen.has_one_speaker}
        on.flip={choose(Options { ..chosen, has_one_speaker: value })}
      />
      <Switch
        name="Ears only"
        hint="Hides the birds until you have got the line right."
        is_on={chosen.is_wall_hidden}
        on.flip={choose(Options { ..chosen, is_wall_hidden: value })}
      />
      <DelaySlider delay={chosen.delay} on.choose={choose(Options { ..chosen, delay: value })}/>
      <Tuner/>
      <button class="primary" on.click={close()}>"Done"</button>
    </div>
  </dialog.Dialog>
}

view Switch(name: Str, hint: Str, is_on: Bool, on.flip: Bool) {
  <label>
    <input
      type="checkbox"
      role="switch"
      aria-label={name}
      checked={is_on}
      on.change={on.flip(checked)}
    />
    {name}
    <small>{hint}</small>
  </label>
}

// A finger moves a slider as it lands, before the browser knows whether it has come to scroll. So
// its delay is only chosen as it lifts, and not if the browser has taken it for a swipe.
view DelaySlider(delay: Delay, on.choose: Delay) {
  var under_finger: Delay? = none
  live shown = @under_finger else delay

  <label>
    <span>"Sound delay: {@shown} ms"</span>
    <input
      type="range"
      aria-label="Sound delay"
      min={least_delay}
      max={most_delay}
      step="10"
      value={@shown}
      on.pointerdown={if event.touch or event.pen { @under_finger = delay }}
      on.input={if @under_finger is none { on.choose(value) } else { @under_finger = value }}
      on.pointerup={if @under_finger.take() is some(picked) { on.choose(picked) }}
      // A slanting swipe can go on moving the slider while it scrolls, until the touch ends.
      on.pointercancel={if @under_finger is not none { @under_finger = delay }}
      on.touchend={@under_finger = none}
      on.touchcancel={@under_finger = none}
    />
    <small>
      "Raise this if you are always told that you are late, as with wireless headphones."
    </small>
  </label>
}
