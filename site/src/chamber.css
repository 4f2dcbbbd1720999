.chamber { display: flex; flex: 1; flex-direction: column }

/* It has room for any words of a pass, so that nothing moves when those change. */
.prompt { max-width: 48rem; min-height: 8.2rem; margin-inline: auto; padding: 0.7rem 1rem; text-align: center }
:global(.wall:has(.poem)) ~ .prompt { min-height: 0 }
.prompt h2 { font: 1.8rem/1.15 var(--font-heading); letter-spacing: 0 }
.prompt p { margin-top: 0.4rem; color: var(--sand); font-size: 1.05rem; text-wrap: balance }
