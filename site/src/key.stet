// The one key. This file decides which keystrokes and touches press it, and moves the focus to it.
// It has the page's other keys too.
//
// A new button needs no key handler. The space bar is the key during a lesson, and between lessons
// it is the button's for as long as that has the focus. So:
// - If a click on it leaves the guide asking for the key, end its handler with `key.take_focus()`.
// - If it does nothing but can have the focus, mark it `aria-disabled` to give up the space bar.
// - Put it where `buttons_around` in key.tests will find it, which tries both of those.
import browser
import ./game

pub view Key() {
  // The guide also asks for the key when nothing was clicked, as when a lesson ends. The space bar
  // has to be the key then, and not some button that was tabbed to unseen.
  task take_focus_when_asked_for {
    run while not game.is_playing
    restart on game.prompt.spoken

    await next_draw()
    document.element("button#key").focus(prevent_scroll: true)
  }

  <button id="key" class="plain" class.down={game.is_key_down} autofocus>
    <strong>{game.prompt.key_does}</strong>
    <small>"Space bar, or press here"</small>
  </button>
}

// This serves even if the guide's words stay as they were, and brings the key into sight.
pub fn take_focus() { Window.focus("key") }

// All that is inside this is the key, so a finger can find it without looking. Its empty
// on.pointermove makes it hear a release that happens outside it.
pub view TouchArea(children: view(), ...div) {
  var was_pressed_in_play = false

  fn on_pointer_down(event: PointerEvent) {
    @was_pressed_in_play = game.is_playing
    if game.is_playing and event.button == 0 {
      game.press_key(:pointer(event.id), event.time_stamp)
    }
  }

  // Between lessons it waits for the click, since a phone allows no sound until the finger lifts. A
  // click with no count has come from assistive software, with no press before it.
  fn on_click(event: PointerEvent) {
    if event.click_count == 0 or not @was_pressed_in_play { game.go_on() }
  }

  <div
    role="presentation"
    class="touch-area"
    class.playing={game.is_playing}
    on.click={on_click(event)}
    on.pointerdown={on_pointer_down(event)}
    on.pointermove={}
    on.pointerup={game.release_key(:pointer(event.id), event.time_stamp)}
    on.pointercancel={game.release_key(:pointer(event.id), event.time_stamp)}
    on.contextmenu={if game.is_playing { event.prevent_default() }}
    ...
  >
    children()
  </div>
}

type Focus = key | disabled_button | other_button | page

fn focus_at(event: KeyEvent) -> Focus {
  if event.target_is_self { return :page }
  element = document.active_element else return :page
  if element.id == "key" { return :key }
  if element.get_attribute("aria-disabled") == "true" { :disabled_button } else { :other_button }
}

// A keystroke is plain if it has no Alt, Ctrl or Meta.
table is_press(keystroke: Str, focus: Focus, is_plain: Bool, is_playing: Bool) -> Bool {
  " " or "Enter" | :key             | _    | _    => true
  " "            | :disabled_button | _    | _    => true
  " "            | :page            | true | _    => true
  " "            | :other_button    | true | true => true
  _              | _                | _    | _    => false
}

// This hears every keystroke on the page, apart from those in Settings.
pub fn on_key_down(event: KeyEvent) {
  focus = focus_at(event)
  is_plain = not (event.alt or event.ctrl or event.meta)
  if is_press(event.key, focus, is_plain, game.is_playing) {
    event.prevent_default()
    if not event.repeat { game.press_key(:keyboard(event.key), event.time_stamp) }
    if focus == :disabled_button { take_focus() }
  } else if is_plain {
    match event.key {
      "Escape" => game.pause()
      "ArrowLeft" => game.browse(-1)
      "ArrowRight" => game.browse(1)
      else => {}
    }
  }
}

pub fn on_key_up(event: KeyEvent) {
  if event.key is not " " | "Enter" { return }

  // Letting go isn't a click, even if a pause or another finger has already ended the press.
  if game.is_key_down or focus_at(event) == :key { event.prevent_default() }
  game.release_key(:keyboard(event.key), event.time_stamp)
}
