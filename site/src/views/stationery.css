.letter-screen > * { width: 100%; max-width: 50rem; margin-inline: auto; }

.sheet {
  padding: clamp(1.25rem, 6vw, 4.5rem);
  border: 1px solid var(--border);
  background: var(--card);
  box-shadow: 0 0.5rem 2rem #0001;
  font: 1.1rem / 1.5 var(--font-heading);
  overflow-wrap: anywhere;
}
.sheet h1 { margin: 0 0 2rem; padding-bottom: 1rem; border-bottom: 3px double; font-size: 1.8rem; text-align: center; }
.sheet small { display: block; margin-top: 0.3rem; font-size: 0.8rem; letter-spacing: 0.2em; text-transform: uppercase; }
.sheet h2 { margin: 1.75rem 0 0.4rem; font-size: 1.25rem; font-weight: 700; break-after: avoid; }
.sheet p { max-width: none; margin: 0 0 0.9rem; white-space: pre-line; }

.slice { display: flex; flex-wrap: wrap; justify-content: space-between; gap: 0.1rem 1rem; padding-top: 0.7rem; border-top: 1px solid var(--border); font-size: 1rem; break-inside: avoid; }
.slice h3, .slice strong { margin: 0; font: inherit; font-weight: 700; }
.slice p { width: 100%; }
.slice + .slice { margin-top: 0; }

@media print {
  .tools { display: none; }
  .sheet { padding: 0; border: 0; box-shadow: none; font-size: 11pt; }
  .slice { font-size: 10.5pt; }
}
