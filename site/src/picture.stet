// Draws the wall.
import ./birds { Facing, Glyph, beats_in, notes }
import ./carvings { Carving }
import ./scene { Ink, Pose, Scene, perch_of }
import ./wall { Line, lines }

const beat_width = 100.0
const margin = 80.0

// The gap on each side of a note's groove, which keeps two notes apart.
const inset = 5.0

fn x_of(beats: Int) -> F64 { F64(beats) * beat_width }

// The first row of birds stands on the line where y is 0.
pub view Wall(line: Line, scene: Scene, has_two_rows: Bool, is_wall_hidden: Bool) {
  width = x_of(beats_in(line.row))
  piece_start = x_of(beats_in(line.row[..scene.dimmed]))
  (top, height) = if has_two_rows { (-205, 530) } else { (-270, 385) }
  names = line.row.map(glyph => glyph.bird.title).join(", ")
  second_row = if has_two_rows { ". A second row faces {scene.lower.reading.name}" } else { "" }

  <div class="wall" class.dawn={scene.is_dawn} class.wall-hidden={is_wall_hidden}>
    if is_wall_hidden { <p>"The wall is dark. Use your ears."</p> }
    <svg
      viewBox="{-margin} {top} {width + 2.0 * margin} {height}"
      style.--span="{width + 2.0 * margin}px"
      role="img"
      aria-label="Carved birds, facing {scene.reading.name}: {names}{second_row}"
    >
      <path class="sun" d="M{width / 2.0 - 195.0},0 a195,195 0 0 1 390,0Z"/>
      <g class="upper">
        <Register row={line.row} pose={scene.pose} dimmed={scene.dimmed}/>
        <Marks ink={scene.ink} playhead={scene.playhead}/>
        <Start reading={scene.reading} count={scene.count} left={piece_start} right={width}/>
      </g>
      if has_two_rows {
        <g class="lower" transform="translate(0 255)">
          <Register row={line.row} pose={scene.lower.pose}/>
          <Marks ink={scene.lower.ink} playhead={scene.lower.playhead}/>
          <Start reading={scene.lower.reading} count={none} left={0.0} right={width}/>
        </g>
      } else {
        <Stars row={line.row} shown={scene.stars}/>
        <Words line={line} singer={scene.pose.singer} dimmed={scene.dimmed}/>
      }
    </svg>
    if scene.piece_name is some(name) { <strong class="piece">{name}</strong> }
  </div>
}

// Every line, as it was carved and as it reads now.
pub view Poem() {
  <div class="wall dawn">
    <ol class="poem">
      for i, line in lines key i {
        <li><span>{line.as_carved}</span><strong>{line.turned}</strong></li>
      }
    </ol>
  </div>
}

// A row of birds, with its rhythm cut in grooves beneath it.
view Register(row: [Glyph], pose: Pose, dimmed: Int = 0) {
  beats = beats_in(row)

  <g class="register">
    <path class="ground" d="M-20,1 H{x_of(beats) + 20.0}"/>
    for i, note in notes(row, :left) key i {
      place = perch_of(row, i, pose.turn) + pose.shift
      beyond_end = max(-place, place - F64(beats))
      <g
        class="bird"
        class.dimmed={i < dimmed}
        class.singing={pose.singer == i}
        opacity={(1.0 - beyond_end).clamp(0.0, 1.0) * (if i < dimmed { 0.25 } else { 1.0 })}
        transform="translate({place * beat_width} {0.0 - 5.0 * pose.stride.abs()}) scale({breadth(pose.turn)} 1)"
      >
        <Carving bird={note.bird} stride={pose.stride}/>
      </g>
      <rect
        class="groove"
        class.dimmed={i < dimmed}
        class.lit={pose.singer == i}
        x={x_of(note.start) + inset}
        y="20"
        width={x_of(note.bird.sung) - 2.0 * inset}
        height="16"
        rx="8"
      />
      if note.bird.width > note.bird.sung {
        <circle
          class="rest"
          class.dimmed={i < dimmed}
          cx={x_of(note.end()) + beat_width / 2.0}
          cy="28"
          r="7"
        />
      }
    }
  </g>
}

// A turning bird narrows, but it is made of stone and never gets as thin as paper.
fn breadth(turn: F64) -> F64 {
  side = 1.0 - 2.0 * turn
  if side >= 0.0 { max(side, 0.25) } else { min(side, -0.25) }
}

view Words(line: Line, singer: Int?, dimmed: Int) {
  for i, word in line.words() key i {
    middle = x_of(beats_in(line.row[..i])) + x_of(line.row[i].bird.sung) / 2.0
    <text
      class="word"
      class.dimmed={i < dimmed}
      class.lit={singer == i}
      style.--lean="{lean_of(line.row, i)}px"
      x={middle}
      y="90"
    >
      {word}
    </text>
  }
}

// Where words are large, each leans into a vulture's rest, and away from a chick, which has least
// room.
fn lean_of(row: [Glyph], index: Int) -> F64 {
  var lean = x_of(row[index].bird.width - row[index].bird.sung) / 2.0
  if row.get(index - 1)?.bird == :chick { lean += beat_width / 8.0 }
  if row.get(index + 1)?.bird == :chick { lean -= beat_width / 8.0 }
  lean
}

view Marks(ink: [Ink], playhead: F64?) {
  if playhead is some(place) {
    <circle class="playhead" cx={place * beat_width} cy="28" r="11"/>
  }
  for i, mark in ink key i {
    <line
      class="ink"
      class.good={mark.is_good}
      x1={(mark.left * beat_width).round()}
      x2={(mark.right * beat_width).round()}
      y1="52"
      y2="52"
    />
  }
}

// An arrow at the end that the line or piece is read from, with the count above it.
view Start(reading: Facing, count: Int?, left: F64, right: F64) {
  (x, point) = if reading == :left { (left - 45.0, 26) } else { (right + 45.0, -26) }

  <path class="arrow" d="M{x},14 l{point},14 l{-point},14Z"/>
  if count is some(number) {
    <text class="count" x={x} y="-60">"{number}"</text>
  }
}

// The hidden melody comes out from the right, as a star over each bird at the height of its note.
view Stars(row: [Glyph], shown: Int) {
  for i in row.size - shown..row.size {
    (x, y) = star_over(row, i)
    if i + 1 < row.size {
      (last_x, last_y) = star_over(row, i + 1)
      <line class="thread" x1={last_x} y1={last_y} x2={x} y2={y}/>
    }
    <path
      class="star"
      transform="translate({x} {y})"
      d="M0,0 v-15 M0,0 l14,-5 M0,0 l9,12 M0,0 l-9,12 M0,0 l-14,-5"
    />
  }
}

fn star_over(row: [Glyph], index: Int) -> (F64, F64) {
  lowest = row.map(glyph => glyph.pitch.semitones).min() else panic("a row has at least one bird")
  turned_perch = perch_of(row, index, 1.0)
  (turned_perch * beat_width, -196.0 - 4.0 * F64(row[index].pitch.semitones - lowest))
}
