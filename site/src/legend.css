.legend { display: flex; justify-content: center; gap: 2.5rem; padding: 1rem }
.legend button { display: flex; flex: initial; align-items: center; gap: 0.7rem; width: auto; opacity: 1 }
.legend svg { width: 3.2rem; height: 3.2rem; padding: 0.3rem; border-radius: 0.4rem; background: #c9a570 }
.legend span { display: grid }
.legend strong { font: 1.1rem var(--font-heading); text-transform: capitalize }
.legend small { color: var(--sand) }
