// The middle of the page, which has the wall, the lamps, the guide's words and the key.
import ./game
import ./key { Key, TouchArea }
import ./lamps { Lamps }
import ./options
import ./picture { Poem, Wall }

pub view Chamber() {
  <TouchArea class="chamber">
    if game.lesson.kind == :song and game.stage is :finished(_) {
      <Poem/>
    } else {
      <Wall
        line={game.line}
        scene={game.scene}
        has_two_rows={game.lesson.kind == :duet}
        is_wall_hidden={options.chosen.is_wall_hidden and not game.scene.is_dawn}
      />
    }
    <Lamps lit={game.scene.lamps}/>
    <div class="prompt">
      <h2>{game.prompt.heading}</h2>
      <p>{game.prompt.detail}</p>
    </div>
    <Key/>
  </TouchArea>
}
