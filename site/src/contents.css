nav { display: flex; flex-wrap: wrap; justify-content: center; gap: 0.45rem }

button {
  display: grid;
  place-content: center;
  width: 2.1rem;
  height: 2.1rem;
  border: 1px solid #7d5f3c;
  border-radius: 1.05rem 1.05rem 0.2rem 0.2rem;
  color: var(--sand);
  font: 1.05rem var(--font-heading);
}

button[aria-disabled="true"] { border-style: dashed; opacity: 0.5 }
button:not([aria-disabled="true"]):hover { border-color: var(--gold) }
button.passed { border-color: var(--gold); background: var(--gold); color: var(--soot) }
button[aria-current] { box-shadow: 0 0 0 2px var(--night), 0 0 0 4px var(--chalk) }
