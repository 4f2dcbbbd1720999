// The lamps that count the player's clean passes.
import ./course { lamps_to_light }

pub view Lamps(lit: Int) {
  <svg
    class="lamps"
    viewBox="0 0 180 44"
    role="img"
    aria-label="{lit} of {lamps_to_light} lamps lit"
  >
    for lamp in 0..lamps_to_light {
      <g transform="translate({30 + 60 * lamp} 28)">
        if lamp < lit {
          <path class="flame" d="M0,-2 C-11,-6 -5,-16 1,-26 C3,-17 11,-6 0,-2Z"/>
        }
        <path class="bowl" d="M-19,0 H-1 v-5 h2 v5 H19 Q16,10 5,12 l3,3 h-16 l3,-3 Q-16,10 -19,0Z"/>
      </g>
    }
  </svg>
}
