.siblings a { height: auto; white-space: normal; }
.siblings [aria-current] { border-color: var(--primary); box-shadow: 0 0 0 1px var(--primary); }

.forecast { display: flex; flex-wrap: wrap; justify-content: space-between; gap: 0.5rem 1rem; margin: 0; }
.forecast div:last-child { margin-left: auto; text-align: right; }
.forecast dt { color: var(--muted-foreground); font-size: 0.875em; font-weight: 400; }
.forecast dd { margin: 0; font: clamp(1.4rem, 4vw, 2rem) var(--font-heading); }

.reasons { margin: 0; padding: 0; list-style: none; overflow-wrap: anywhere; }
.reasons li { display: grid; grid-template-columns: auto 1fr auto; align-items: center; gap: 0.3rem 0.6rem; padding: 1.1rem 0; }
.reasons li + li { border-top: 1px solid var(--border); }
.reasons h2, .reasons strong { margin: 0; font: 1.3rem var(--font-heading); }
.reasons p { grid-column: 2 / -1; margin: 0; }

/* An accountant rules a total off with a double line. */
.proof-sum { display: flex; align-items: center; justify-content: end; gap: 0.4rem; padding-top: 0.75rem; border-top: 3px double var(--muted-foreground); }
