// The middle of the page, which has the wall, the guide's words and the key.
import browser
import ./game
import ./lamps { Lamps }
import ./options
import ./picture { Poem, Wall }

// The whole chamber is the key, so a finger can find it without looking. Its empty
// on.pointermove makes it hear a release that happens outside it.
pub view Chamber() {
  var was_pressed_in_play = false

  fn on_pointer_down(event: PointerEvent) {
    @was_pressed_in_play = game.is_playing
    if game.is_playing and event.button == 0 {
      game.press_key(:pointer(event.id), event.time_stamp)
    }
  }

  // Between lessons it waits for the click, since a phone allows no sound until the finger lifts. A
  // click with no count has come from assistive software, with no press before it.
  fn on_click(event: PointerEvent) {
    if event.click_count == 0 or not @was_pressed_in_play { game.go_on() }
  }

  <div
    role="presentation"
    class="chamber"
    class.playing={game.is_playing}
    on.click={on_click(event)}
    on.pointerdown={on_pointer_down(event)}
    on.pointermove={}
    on.pointerup={game.release_key(:pointer(event.id), event.time_stamp)}
    on.pointercancel={game.release_key(:pointer(event.id), event.time_stamp)}
    on.contextmenu={if game.is_playing { event.prevent_default() }}
  >
    if game.lesson.kind == :song and game.stage is :finished(_) {
      <Poem/>
    } else {
      <Wall
        line={game.line}
        scene={game.scene}
        has_two_rows={game.lesson.kind == :duet}
        is_dark={options.chosen.is_wall_hidden and not game.scene.is_dawn}
      />
    }
    <Lamps lit={game.scene.lamps}/>
    <div class="prompt">
      <h2>{game.prompt.heading}</h2>
      <p>{game.prompt.detail}</p>
    </div>
    <Key/>
  </div>
}

view Key() {
  // Whenever the guide asks for the key, the space bar has to be it, and not some button that was
  // tabbed to unseen.
  task take_focus {
    run while not game.is_playing
    restart on game.prompt.spoken

    await next_draw()
    document.element("button#key").focus(prevent_scroll: true)
  }

  <button
    id="key"
    class="plain"
    class.down={game.is_key_down}
    autofocus
    on.keydown={if is_the_key(event) { press(event) }}
    // Letting go isn't a click, even if a pause or another finger has already ended the press.
    on.keyup={if is_the_key(event) { event.prevent_default() }}
  >
    <strong>{game.prompt.key_does}</strong>
    <small>"Space bar, or press here"</small>
  </button>
}

fn is_the_key(event: KeyEvent) -> Bool { event.key is " " | "Enter" }

// Between lessons, another control that has the focus keeps the space bar for itself.
pub fn on_key_down(event: KeyEvent) {
  if event.alt or event.ctrl or event.meta { return }
  match event.key {
    " " if game.is_playing or event.target_is_self => press(event)
    "Escape" => game.pause()
    "ArrowLeft" => game.browse(-1)
    "ArrowRight" => game.browse(1)
    else => {}
  }
}

// For a control that can have the focus, but has no use for the space bar.
pub fn pass_space_to_key(event: KeyEvent) {
  if event.key != " " { return }
  event.stop_propagation()
  press(event)
  Window.focus("key")
}

fn press(event: KeyEvent) {
  event.prevent_default()
  if not event.repeat { game.press_key(:keyboard(event.key), event.time_stamp) }
}

pub fn on_key_up(event: KeyEvent) {
  if not is_the_key(event) or not game.is_key_down { return }
  event.prevent_default()
  game.release_key(:keyboard(event.key), event.time_stamp)
}
