@import "stet/look";

@palette { color: #e9b949; gray: warm }

/* A tomb painter's pigments. */
:root {
  --soot: #2b1c12;
  --chalk: #f7ecd2;
  --gold: #e9b949;
  --red: #b04a2a;
  --green: #3c8f7c;
  --blue: #27508c;
  --night: #15100d;
  --sand: #c4b092;
  --font-heading: "Iowan Old Style", "Palatino Linotype", Palatino, Georgia, serif;
}

body { background: var(--night) }

/* During a lesson a finger plays and can't scroll, so the page is made to fit the screen: the wall has
   whatever height is left. Only on a screen that is too small for that does it grow, and scroll. */
main {
  display: flex;
  flex-direction: column;
  min-height: 100dvh;
  background: var(--night);
  color: var(--chalk);
  outline: none;
}

main > header {
  position: sticky;
  top: 0;
  z-index: 1;
  display: flex;
  flex-wrap: wrap;
  align-items: center;
  justify-content: space-between;
  gap: 0.6rem 1.5rem;
  padding: 0.9rem 1.5rem;
  background: var(--night);
}

h1 { margin: 0; color: var(--gold); font-size: 1.5rem; font-weight: 400 }

.tools { flex-wrap: nowrap; justify-content: end }

/* Equal shares on both sides keep the lessons in the middle. */
@media (width >= 68rem) {
  h1, .tools { flex: 1; white-space: nowrap }
}

#tuner { touch-action: manipulation }

.chamber {
  display: flex;
  flex: 1;
  flex-direction: column;
  user-select: none;
  -webkit-user-select: none;
  -webkit-tap-highlight-color: transparent;
}

.chamber.playing { touch-action: none; cursor: pointer }

.lamps { width: 10rem; margin: 0.8rem auto 0; overflow: visible }
.bowl { fill: #7d5f3c }
.flame { fill: #ffd873; filter: drop-shadow(0 0 7px #ff9d2e) }

/* It has room for any words of a pass, so that nothing moves when those change. */
.prompt { max-width: 48rem; min-height: 8.2rem; margin-inline: auto; padding: 0.7rem 1rem; text-align: center }
.wall:has(.poem) ~ .prompt { min-height: 0 }
.prompt h2 { font: 1.8rem/1.15 var(--font-heading); letter-spacing: 0 }
.prompt p { margin-top: 0.4rem; color: var(--sand); font-size: 1.05rem; text-wrap: balance }

#key {
  display: grid;
  place-content: center;
  gap: 0;
  width: min(28rem, 100% - 2rem);
  height: 4.6rem;
  margin: 0 auto 0.5rem;
  border-radius: 2.3rem;
  background: linear-gradient(#f0c865, #d9a23a);
  box-shadow: 0 6px 0 #7d5618, inset 0 0 0 5px #e9b949, inset 0 0 0 7px #7d5618;
  color: var(--soot);
  text-align: center;
  outline-offset: 8px;
  touch-action: none;
  transition: none;
}

#key strong { font: 1.45rem/1.2 var(--font-heading) }
#key small { color: inherit }

#key.down, #key:active {
  translate: 0 5px;
  background: #ffe9ad;
  box-shadow: 0 0 2.5rem #e9b94980, inset 0 0 0 5px #ffe9ad, inset 0 0 0 7px #7d5618;
}

.legend { display: flex; justify-content: center; gap: 2.5rem; padding: 1rem }
.legend button { display: flex; flex: initial; align-items: center; gap: 0.7rem; width: auto; opacity: 1 }
.legend svg { width: 3.2rem; height: 3.2rem; padding: 0.3rem; border-radius: 0.4rem; background: #c9a570 }
.legend span { display: grid }
.legend strong { font: 1.1rem var(--font-heading); text-transform: capitalize }
.legend small { color: var(--sand) }

@media (width < 40rem) {
  main > header { padding-inline: 1rem; column-gap: 0.5rem }
  h1 { flex: 1; font-size: 1.15rem }
  .prompt { min-height: 10.5rem }
  .prompt h2 { font-size: 1.3rem }
  .prompt p { font-size: 0.95rem }
  .legend { justify-content: space-evenly; gap: 0.5rem }
  .legend button { flex-direction: column; gap: 0.3rem; text-align: center }
}

/* Where height is short, the legend is the first to shrink. */
@media (height < 44rem), (width < 40rem) and (height < 50rem) {
  .legend { gap: clamp(0.4rem, 8vw - 1.6rem, 1.5rem); padding: 0.15rem 0.4rem }
  .legend button { flex-direction: row; gap: 0.3rem; text-align: start }
  .legend svg { flex: none; width: 1.6rem; height: 1.6rem; padding: 0.1rem }
  .legend strong { font-size: clamp(0.75rem, 3.2vw, 0.95rem) }
  .legend small { font-size: clamp(0.7rem, 2.8vw, 0.8rem); line-height: 1.2 }
}

/* On a small phone either way up, so does all that is around the wall. */
@media (width < 40rem) and (height < 44rem), (height < 38rem) and (orientation: landscape) {
  main > header { row-gap: 0.1rem; padding-block: 0.1rem 0.5rem }
  h1 { font-size: 0.95rem; line-height: 1.1 }
  .lamps { width: 7rem; margin-top: 0.3rem }
  .prompt { min-height: 7.5rem; padding: 0.4rem 0.75rem 0.6rem }
  .prompt h2 { font-size: 1.2rem }
  .prompt p { margin-top: 0.15rem; font-size: 0.9rem; line-height: 1.3 }
  #key { height: 3rem; outline-offset: 2px }
  #key strong { font-size: 1.1rem }
  #key small { display: none }
}

/* Sideways, the header is one row, and the lamps and the key go beside the guide's words. */
@media (height < 38rem) and (orientation: landscape) {
  main > header { flex-wrap: nowrap; gap: 0.75rem; min-height: 2.75rem; padding: 0 0.75rem }
  h1 { min-width: 6rem }
  .chamber { display: grid; grid-template: minmax(7rem, 1fr) auto auto / 1fr 11.5rem }
  .chamber > :first-child { grid-column: 1 / -1 }
  .lamps { grid-area: 2 / 2; margin-bottom: 0.4rem }
  .prompt { grid-area: 2 / 1 / 4; min-height: 0; padding-bottom: 0 }
  #key { width: 10rem }
  .legend span { display: flex; align-items: baseline; gap: 0.4rem }
}
