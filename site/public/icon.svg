<svg xmlns="http://www.w3.org/2000/svg" viewBox="-60 -182 88 88" stroke="#2b1c12" stroke-width="3" stroke-linejoin="round">
  <path fill="#cf8f3e" d="M-54,-172 Q-16,-160 22,-172 C27,-146 25,-122 10,-110 Q-16,-98 -42,-110 C-57,-122 -59,-146 -54,-172Z"/>
  <path fill="#f7ecd2" d="M-16,-142 C-24,-160 -48,-160 -48,-138 C-48,-120 -30,-112 -16,-110 C-2,-112 16,-120 16,-138 C16,-160 -8,-160 -16,-142Z"/>
  <circle cx="-32" cy="-138" r="5"/>
  <circle cy="-138" r="5"/>
  <path d="M-20,-129 h8 l-4,11Z"/>
</svg>
