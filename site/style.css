/* The styles are in three places:
   - This file has the colors and the page's frame.
   - Each view's own look is beside it, as src/lamps.css is beside src/lamps.stet.
   - screens.css has every rule that applies only to some sizes of screen. */
@import "stet/look";
@import "./screens.css";

@palette { color: #e9b949; gray: warm }

/* A tomb painter's pigments. */
:root {
  --soot: #2b1c12;
  --chalk: #f7ecd2;
  --gold: #e9b949;
  --red: #b04a2a;
  --green: #3c8f7c;
  --blue: #27508c;
  --night: #15100d;
  --sand: #c4b092;
  --font-heading: "Iowan Old Style", "Palatino Linotype", Palatino, Georgia, serif;
}

body { background: var(--night) }

/* During a lesson a finger plays and can't scroll, so the page is made to fit the screen: the wall has
   whatever height is left. Only on a screen that is too small for that does it grow, and scroll. */
main {
  display: flex;
  flex-direction: column;
  min-height: 100dvh;
  background: var(--night);
  color: var(--chalk);
  outline: none;
}

header {
  position: sticky;
  top: 0;
  z-index: 1;
  display: flex;
  flex-wrap: wrap;
  align-items: center;
  justify-content: space-between;
  gap: 0.6rem 1.5rem;
  padding: 0.9rem 1.5rem;
  background: var(--night);
}

h1 { margin: 0; color: var(--gold); font-size: 1.5rem; font-weight: 400 }

.tools { flex-wrap: nowrap; justify-content: end }
