import ./birds { Bird }
import ./cue { Cue }
import ./speaker { Speaker, WebSpeaker }

with Speaker = WebSpeaker {}

fn hear(bird: Bird) {
  if Speaker.wake() {
    Speaker.play(Cue { sound: :song(bird, :sol), at: Speaker.now(), length: bird.sung * 450 })
  }
}

view Page() {
  <main class="flow narrow">
    <h1>"Which Way the Birds Face"</h1>
    for bird in Bird.all {
      <button on.click={hear(bird)}>"Hear the {bird.title}"</button>
    }
  </main>
}
