.lamps { width: 10rem; margin: 0.8rem auto 0; overflow: visible }
.bowl { fill: #7d5f3c }
.flame { fill: #ffd873; filter: drop-shadow(0 0 7px #ff9d2e) }
