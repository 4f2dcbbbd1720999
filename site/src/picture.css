/* Sandstone by lamplight, between two painted borders. */
.wall {
  --cut: #5a3c20;
  --blocks: repeating-linear-gradient(
    90deg,
    var(--blue) 0 34px, var(--chalk) 0 40px, var(--red) 0 74px, var(--chalk) 0 80px,
    var(--green) 0 114px, var(--chalk) 0 120px, var(--gold) 0 154px, var(--chalk) 0 160px
  );

  position: relative;
  isolation: isolate;
  display: grid;
  flex: 1 0 7rem;
  min-height: fit-content;
  max-height: calc(clamp(13rem, 62vw, 34rem) + 28px);
  padding-block: 14px;
  overflow: hidden;
  background:
    var(--blocks) top / 100% 11px no-repeat,
    var(--blocks) bottom / 100% 11px no-repeat,
    linear-gradient(var(--soot) 14px, transparent 0 calc(100% - 14px), var(--soot) 0);
  background-color: #d3ae78;
  transition: background-color 2s;
}

.wall::before, .wall::after { content: ""; position: absolute; inset: 0 }
.wall::before { background: url(/grain.svg) }

/* The grain is slow to paint, so it and the moving birds each have a layer of their own. */
.wall::before, svg { will-change: transform }

.wall::after {
  background: radial-gradient(ellipse 62% 130% at 50% 62%, transparent 45%, #1c1210c8 100%);
  pointer-events: none;
  transition: opacity 2s;
}

.wall.wall-hidden { background-color: #1d1611; transition: none }
.wall-hidden svg { visibility: hidden }

.wall-hidden p {
  position: absolute;
  inset: 0;
  display: grid;
  place-content: center;
  color: var(--sand);
  font: italic 1.3rem var(--font-heading);
}

.wall.dawn { background-color: #f5dca8 }
.wall.dawn::after { opacity: 0.35 }

/* The picture fits the wall, and asks for no height of its own. */
svg {
  position: absolute;
  inset: 14px 0;
  width: min(100%, 74rem);
  height: calc(100% - 28px);
  margin-inline: auto;
  overflow: visible;
}

/* A shadow above and a gleam below make each bird look sunk into the stone. */
.bird { filter: drop-shadow(0 -2.5px 0.5px #4a2e1480) drop-shadow(0 2.5px 0 #fff3d699) }

/* A bird's opacity is set as it is drawn, since it also fades as it walks off the wall. */
.bird.dimmed { filter: grayscale(1) }
.dimmed:not(.bird) { opacity: 0.25 }

.piece {
  position: absolute;
  z-index: 1;
  top: 11px;
  left: 50%;
  translate: -50%;
  padding: 0.15em 0.9em 0.25em;
  border-radius: 0 0 0.5em 0.5em;
  background: var(--soot);
  color: var(--chalk);
  font: clamp(0.9rem, 3.5vmin, 1.3rem) / 1.2 var(--font-heading);
  white-space: nowrap;
}

.ground { stroke: var(--cut); stroke-width: 4; stroke-linecap: round }
.groove { fill: #5a3c2055; stroke: var(--cut); stroke-width: 2 }
.groove.lit { fill: var(--chalk) }
.rest { fill: none; stroke: var(--cut); stroke-width: 2.5 }
.playhead { fill: var(--gold); stroke: var(--soot); stroke-width: 2.5 }
.arrow { fill: var(--red); stroke: var(--soot); stroke-width: 2.5; stroke-linejoin: round }

.ink { stroke: #a32a14; stroke-width: 5 }
.ink.good { stroke: var(--blue); stroke-width: 11 }

text { fill: var(--soot); font-family: var(--font-heading); text-anchor: middle }
.word { font-size: 22px; font-style: italic }
.word.lit { fill: #8c230e }
.count { font-size: 64px }

.sun {
  fill: #ee8f43;
  opacity: 0;
  transform: scale(0.4);
  transform-box: fill-box;
  transform-origin: bottom;
}

.dawn .sun {
  opacity: 0.6;
  transform: none;

  @media (prefers-reduced-motion: no-preference) { transition: opacity 2s, transform 3s ease-out }
}

.star, .thread { stroke: var(--blue); stroke-linecap: round }
.star { stroke-width: 5 }
.thread { stroke-width: 2.5; stroke-dasharray: 0 8 }

.poem {
  position: relative;
  display: grid;
  align-content: space-evenly;
  margin: 0;
  padding: 0 1rem;
  color: var(--soot);
  font: clamp(0.9rem, min(2vw, 3dvh), 1.35rem) / 1.2 var(--font-heading);
}

.poem li { display: grid; grid-template-columns: 1fr 1fr; gap: 2em; margin: 0 }
.poem span { color: var(--cut); font-style: italic; text-align: right }
