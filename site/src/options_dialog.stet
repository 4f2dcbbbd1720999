// The dialog in which the settings are chosen.
import widgets/dialog
import ./judge { Pace }
import ./options { Options, choose, least_delay, most_delay }
import ./speaker { Speaker }
import ./tuner { Tuner }

pub view OptionsDialog(on.close) {
  // The tuner's claps may still be playing.
  fn close() {
    Speaker.hush()
    on.close()
  }

  chosen = options.chosen

  <dialog.Dialog aria-label="Settings" on.close={close()}>
    <div class="stack">
      <h2>"Settings"</h2>
      <label>
        "Pace"
        <select
          aria-label="Pace"
          value={chosen.pace}
          on.change={choose(Options { ..chosen, pace: value })}
        >
          for pace in Pace.all {
            <option value={pace.name}>{pace.title}</option>
          }
        </select>
        <small>"Changing the pace keeps your place."</small>
      </label>
      <Switch
        name="Spoken guide"
        hint="Says what to do, and what went wrong."
        is_on={chosen.is_spoken}
        on.flip={choose(Options { ..chosen, is_spoken: value })}
      />
      <Switch
        name="Help in pieces"
        hint="If you get stuck, teaches the line a few birds at a time. Changing this starts the lesson afresh."
        is_on={chosen.helps_in_pieces}
        on.flip={choose(Options { ..chosen, helps_in_pieces: value })}
      />
      <Switch
        name="One speaker"
        hint="Puts every sound in the middle."
        is_on={chosen.has_one_speaker}
        on.flip={choose(Options { ..chosen, has_one_speaker: value })}
      />
      <Switch
        name="Ears only"
        hint="Hides the birds until you have got the line right."
        is_on={chosen.is_wall_hidden}
        on.flip={choose(Options { ..chosen, is_wall_hidden: value })}
      />
      <label>
        <span>"Sound delay: {chosen.delay} ms"</span>
        <input
          type="range"
          aria-label="Sound delay"
          min={least_delay}
          max={most_delay}
          step="10"
          value={chosen.delay}
          on.input={choose(Options { ..chosen, delay: value })}
        />
        <small>
          "Raise this if you are always told that you are late, as with wireless headphones."
        </small>
      </label>
      <Tuner/>
      <button class="primary" on.click={close()}>"Done"</button>
    </div>
  </dialog.Dialog>
}

view Switch(name: Str, hint: Str, is_on: Bool, on.flip: Bool) {
  <label>
    <input
      type="checkbox"
      role="switch"
      aria-label={name}
      checked={is_on}
      on.change={on.flip(checked)}
    />
    {name}
    <small>{hint}</small>
  </label>
}
