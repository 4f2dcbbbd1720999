import icons { Icon }
import widgets/tooltips
import ./chamber { Chamber }
import ./contents { Contents }
import ./game
import ./key
import ./legend { Legend }
import ./narrator { Narrator, WebNarrator }
import ./options_dialog { OptionsDialog }
import ./speaker { Speaker, WebSpeaker }
import ./tuner

with Speaker = WebSpeaker {}, Narrator = WebNarrator {}

// No handler can go around the settings for the sound delay and for one speaker. Only the tuner,
// which measures that delay with claps in the middle, uses the speaker directly.
claim never uses Speaker.heard_at except [game.heard_at, tuner.time_since]
claim never uses Speaker.play except [game.sound, tuner.play_claps]

view Page() {
  <main class="dark" on.keydown={key.on_key_down(event)} on.keyup={key.on_key_up(event)}>
    <header>
      <h1>"Which Way the Birds Face"</h1>
      <Contents/>
      <Tools/>
    </header>
    <Chamber/>
    <Legend/>
    <tooltips.Tooltips/>
    <p class="sr-only" role="status">{game.speech}</p>
  </main>
}

view Tools() {
  <div class="tools row">
    <button
      class="ghost icon"
      aria-label="Pause"
      data-tip="Pause"
      data-tip-keys="Esc"
      disabled={not game.is_playing}
      on.click={
        game.pause()
        key.take_focus()
      }
    >
      <Icon name={icons.pause}/>
    </button>
    <button
      class="ghost icon"
      aria-label="Open settings"
      data-tip="Settings"
      on.click={game.open_settings()}
    >
      <Icon name={icons.sliders_horizontal}/>
    </button>
  </div>
  if game.is_in_settings {
    <OptionsDialog
      on.close={
        game.close_settings()
        key.take_focus()
      }
    />
  }
}
