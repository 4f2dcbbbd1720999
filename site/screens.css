/* Every change of layout with the size of the screen. A later block overrides an earlier one, and each
   selector begins with `main` so that it outranks the view's own rule.

   src/layout.tests reads the sizes from this file, and tries the screens on both sides of each. At the
   usual text size they come to these many pixels:

   Width    40rem  640    68rem  1088
   Height   38rem  608    44rem   704    50rem  800 */

/* Wide: equal shares on both sides keep the lessons in the middle of the header. */
@media (width >= 68rem) {
  main h1, main .tools { flex: 1; white-space: nowrap }
}

/* Otherwise the lessons have a row of their own. */
@media (width < 68rem) {
  main nav { order: 1; width: 100% }
}

/* Narrow: an upright phone. */
@media (width < 40rem) {
  main > header { padding-inline: 1rem; column-gap: 0.5rem }
  main h1 { flex: 1; font-size: 1.15rem }

  main .wall::after { opacity: 0.4 }
  main .poem { padding-inline: 0.5rem; font-size: clamp(0.7rem, min(1.8dvh, 3.6vw), 0.9rem); line-height: 1.1 }
  main .poem li { gap: 1em }

  /* These pixels are the picture's. 3% of its span is over 11 real ones on a phone that is 390 wide. */
  main .word { font-size: max(29px, 0.03 * var(--span)); translate: var(--lean) 0.2em }

  main .prompt { min-height: 10.5rem }
  main .prompt h2 { font-size: 1.3rem }
  main .prompt p { font-size: 0.95rem }
  main .legend { justify-content: space-evenly; gap: 0.5rem }
  main .legend button { flex-direction: column; gap: 0.3rem; text-align: center }
}

/* Short: the legend is the first to shrink. */
@media (height < 44rem), (width < 40rem) and (height < 50rem) {
  main .legend { gap: clamp(0.4rem, 8vw - 1.6rem, 1.5rem); padding: 0.15rem 0.4rem }
  main .legend button { flex-direction: row; gap: 0.3rem; text-align: start }
  main .legend svg { flex: none; width: 1.6rem; height: 1.6rem; padding: 0.1rem }
  main .legend strong { font-size: clamp(0.75rem, 3.2vw, 0.95rem) }
  main .legend small { font-size: clamp(0.7rem, 2.8vw, 0.8rem); line-height: 1.2 }
}

/* Small: on a small upright phone, or sideways as below, so does all that is around the wall. */
@media (width < 40rem) and (height < 44rem), (height < 38rem) and (orientation: landscape) {
  main > header { row-gap: 0.1rem; padding-block: 0.1rem 0.5rem }
  main h1 { font-size: 0.95rem; line-height: 1.1 }
  main .lamps { width: 7rem; margin-top: 0.3rem }
  main .prompt { min-height: 7.5rem; padding: 0.4rem 0.75rem 0.6rem }
  main .prompt h2 { font-size: 1.2rem }
  main .prompt p { margin-top: 0.15rem; font-size: 0.9rem; line-height: 1.3 }
  main #key { height: 3rem; outline-offset: 2px }
  main #key strong { font-size: 1.1rem }
  main #key small { display: none }
}

/* Sideways: the header is one row, and the lamps and the key go beside the guide's words. */
@media (height < 38rem) and (orientation: landscape) {
  main > header { flex-wrap: nowrap; gap: 0.75rem; min-height: 2.75rem; padding: 0 0.75rem }
  main h1 { min-width: 6rem }
  main nav { flex-wrap: nowrap; order: 0; gap: 0.35rem; width: auto; min-width: 0 }
  main nav button { flex-shrink: 1; min-width: 0 }

  main .wall { max-height: none }
  main .word { font-size: 26px }
  main .poem { font-size: min(1rem, 4dvh); line-height: 1.1 }

  main .chamber { display: grid; grid-template: minmax(7rem, 1fr) auto auto / 1fr 11.5rem }
  main .chamber > :first-child { grid-column: 1 / -1 }
  main .lamps { grid-area: 2 / 2; margin-bottom: 0.4rem }
  main .prompt { grid-area: 2 / 1 / 4; min-height: 0; padding-bottom: 0 }
  main #key { width: 10rem }
  main .legend span { display: flex; align-items: baseline; gap: 0.4rem }
}
