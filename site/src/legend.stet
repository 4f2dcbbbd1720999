// Says how each bird is played, and lets it be heard.
import ./birds { Bird, Facing }
import ./carvings { Carving }
import ./game
import ./key

table how_to_play(bird: Bird, facing: Facing) -> Str {
  :owl     | _      => "Hold for two beats"
  :chick   | _      => "Tap"
  :vulture | :left  => "Tap, then rest"
  :vulture | :right => "Rest, then tap"
}

pub view Legend() {
  // A turned bird is mirrored about the middle of its picture.
  turn = if game.way_to_play == :right { "translate(25 0) scale(-1 1)" } else { "scale(1 1)" }

  <div class="legend">
    for bird in Bird.all {
      <button
        class="plain"
        aria-label="Hear the {bird.title}"
        disabled={game.is_playing}
        on.click={
          game.hear_bird(bird)
          // After a mouse has been here, the space bar should still start the lesson.
          if event.click_count > 0 { key.take_focus() }
        }
      >
        <svg viewBox="-80 -185 185 190" aria-hidden="true">
          <g transform={turn}><Carving bird={bird}/></g>
        </svg>
        <span>
          <strong>{bird.title}</strong><small>{how_to_play(bird, game.way_to_play)}</small>
        </span>
      </button>
    }
  </div>
}
