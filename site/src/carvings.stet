// The three birds, each facing left with its feet at the origin.
import ./birds { Bird }

const longest_step = 14.0

// `stride` swings the legs, from -1 to 1.
pub view Carving(bird: Bird, stride: F64 = 0.0) {
  step = stride * longest_step

  <g class="carving {bird.name}">
    <path class="legs" d="M-6,-40 L{-12.0 + step},-3 h-18 M12,-40 L{14.0 - step},-3 h-18"/>
    <g class="figure">
      match bird {
        :owl => <Owl/>
        :chick => <Chick/>
        :vulture => <Vulture/>
      }
    </g>
  </g>
}

view Owl() {
  <path
    class="chalk"
    d="M-46,-114 C-56,-80 -40,-48 -16,-34 L22,-28 L66,-3 L77,-14 C56,-50 36,-96 14,-118Z"
  />
  <path
    class="etched"
    d="M-38,-92 l3,6 M-29,-84 l3,6 M-35,-73 l4,6 M-24,-66 l4,5 M-25,-53 l5,4 M-11,-49 l5,4"
  />
  <path
    class="red"
    d="M-20,-104 C-2,-120 18,-108 31,-86 C44,-62 62,-34 77,-14 C32,-26 -28,-56 -20,-104Z"
  />
  <path
    class="ochre"
    d="M-20,-104 C-2,-120 18,-108 31,-86 Q29,-74 20,-77 Q18,-64 7,-69 Q4,-57 -6,-62 C-16,-74 -22,-88 -20,-104Z"
  />
  <path class="etched" d="M23,-72 L60,-26 M11,-63 L46,-30"/>
  <path
    class="ochre"
    d="M-54,-172 Q-16,-160 22,-172 C27,-146 25,-122 10,-110 Q-16,-98 -42,-110 C-57,-122 -59,-146 -54,-172Z"
  />
  <path
    class="chalk"
    d="M-16,-142 C-24,-160 -48,-160 -48,-138 C-48,-120 -30,-112 -16,-110 C-2,-112 16,-120 16,-138 C16,-160 -8,-160 -16,-142Z"
  />
  for x in [-32, 0] {
    <circle class="yellow" cx={x} cy="-138" r="9"/>
    <circle class="eye" cx={x} cy="-138" r="4.5"/>
  }
  <path class="eye" d="M-21,-129 h10 l-5,14Z"/>
}

view Chick() {
  <path class="red" d="M-26,-110 L-44,-102 L-25,-96Z"/>
  <path
    class="yellow"
    d="M-28,-104 C-28,-123 -2,-125 2,-104 C4,-94 8,-88 16,-80 C28,-68 36,-50 43,-33 C24,-29 -4,-30 -18,-46 C-30,-60 -26,-78 -22,-90 C-26,-94 -28,-98 -28,-104Z"
  />
  <path class="green" d="M-6,-74 C8,-80 18,-66 24,-48 C8,-48 -10,-56 -6,-74Z"/>
  <path class="etched" d="M3,-67 L14,-55 M-17,-68 l1,6 M-12,-54 l4,5 M0,-43 l6,2 M-9,-104 l7,4"/>
  <circle class="eye" cx="-15" cy="-106" r="3.6"/>
}

view Vulture() {
  <path
    class="chalk"
    d="M-38,-170 C-26,-179 -6,-178 4,-166 L15,-150 L9,-148 L17,-134 C36,-110 64,-62 94,-13 L80,-3 L32,-34 L18,-26 L-12,-30 C-34,-60 -46,-92 -34,-122 C-30,-134 -30,-144 -38,-150Z"
  />
  <path
    class="yellow"
    d="M-24,-173 C-36,-172 -52,-169 -62,-164 C-73,-159 -73,-147 -67,-140 C-65,-149 -58,-151 -50,-150 L-30,-143 C-19,-150 -17,-164 -24,-173Z"
  />
  <path
    class="blue"
    d="M-16,-114 C-2,-134 20,-128 36,-104 C54,-78 78,-42 100,-16 C46,-28 -26,-62 -16,-114Z"
  />
  <path
    class="green"
    d="M-16,-114 C-2,-134 20,-128 36,-104 Q37,-91 26,-92 Q25,-78 12,-82 Q10,-69 -3,-73 C-13,-85 -19,-99 -16,-114Z"
  />
  <path
    class="etched"
    d="M30,-87 L80,-30 M16,-76 L62,-34 M-58,-156 L-40,-153 M-25,-126 l-3,10 M-15,-138 l-2,9 M-4,-148 l1,9"
  />
  <circle class="eye" cx="-32" cy="-162" r="3.6"/>
}
