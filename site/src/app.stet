import icons { Icon }
import widgets/tooltips
import ./contents { Contents }
import ./game
import ./lamps { Lamps }
import ./legend { Legend }
import ./narrator { Narrator, WebNarrator }
import ./options
import ./options_dialog { OptionsDialog }
import ./picture { Poem, Wall }
import ./speaker { Speaker, WebSpeaker }

with Speaker = WebSpeaker {}, Narrator = WebNarrator {}

view Page() {
  <main class="dark" on.keydown={on_key_down(event)} on.keyup={on_key_up(event)}>
    <header>
      <h1>"Which Way the Birds Face"</h1>
      <Contents/>
      <Tools/>
    </header>
    <Chamber/>
    <Legend/>
    <tooltips.Tooltips/>
    <p class="sr-only" role="status">{game.speech}</p>
  </main>
}

view Tools() {
  var is_choosing = false

  <div class="row">
    <button
      class="ghost icon"
      aria-label="Pause"
      data-tip="Pause"
      data-tip-keys="Esc"
      disabled={not game.is_playing}
      on.click={
        game.pause()
        Window.focus("key")
      }
    >
      <Icon name={icons.pause}/>
    </button>
    <button
      class="ghost icon"
      aria-label="Open settings"
      data-tip="Settings"
      on.click={
        game.pause()
        @is_choosing = true
      }
    >
      <Icon name={icons.sliders_horizontal}/>
    </button>
  </div>
  if @is_choosing {
    <OptionsDialog
      on.close={
        @is_choosing = false
        Window.focus("key")
      }
    />
  }
}

// During play the whole chamber is the key, so a finger can find it without looking. Its empty
// on.pointermove makes it hear a release that happens outside it.
view Chamber() {
  <section
    class="chamber"
    class.playing={game.is_playing}
    on.pointerdown={if game.is_playing { on_pointer_down(event) }}
    on.pointermove={}
    on.pointerup={game.release_key(event.time_stamp)}
    on.pointercancel={game.release_key(event.time_stamp)}
    on.contextmenu={if game.is_playing { event.prevent_default() }}
  >
    if game.lesson.kind == :song and game.stage is :finished(_) {
      <Poem/>
    } else {
      <Wall
        line={game.line}
        scene={game.scene}
        has_two_rows={game.lesson.kind == :duet}
        is_dark={options.chosen.is_wall_hidden and not game.scene.is_dawn}
      />
    }
    <Lamps lit={game.scene.lamps}/>
    <div class="prompt">
      <h2>{game.prompt.heading}</h2>
      <p>{game.prompt.detail}</p>
    </div>
    <Key/>
  </section>
}

// A click with no count has come from assistive software, with no press before it.
view Key() {
  <button
    id="key"
    class="plain"
    class.down={game.is_key_down}
    autofocus
    on.pointerdown={on_pointer_down(event)}
    on.keydown={if is_the_key(event) { press(event) }}
    on.click={if event.click_count == 0 { game.go_on() }}
  >
    <strong>{game.prompt.key_does}</strong>
    <small>"Space bar, or press here"</small>
  </button>
}

fn is_the_key(event: KeyEvent) -> Bool { event.key is " " | "Enter" }

// Between lessons, another control that has the focus keeps the space bar for itself.
fn on_key_down(event: KeyEvent) {
  if event.alt or event.ctrl or event.meta { return }
  match event.key {
    " " if game.is_playing or event.target_is_self => press(event)
    "Escape" => game.pause()
    "ArrowLeft" => game.browse(-1)
    "ArrowRight" => game.browse(1)
    else => {}
  }
}

fn press(event: KeyEvent) {
  event.prevent_default()
  if not event.repeat { game.press_key(event.time_stamp) }
}

fn on_key_up(event: KeyEvent) {
  if not is_the_key(event) or not game.is_key_down { return }
  event.prevent_default()
  game.release_key(event.time_stamp)
}

fn on_pointer_down(event: PointerEvent) {
  if event.button == 0 { game.press_key(event.time_stamp) }
}
