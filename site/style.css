@import "stet/look";

@palette { color: #1f5c54; gray: warm }

:root {
  --font-size: 15px;
  --font-heading: Charter, "Iowan Old Style", "Palatino Linotype", "Liberation Serif", serif;
  --radius: 6px;
  --background: light-dark(#faf7f1, #171614);
  --card: light-dark(#fff, #201f1c);
}

body { font-variant-numeric: tabular-nums; }
h1 { font-size: clamp(1.75rem, 5vw, 2.4rem); font-weight: 500; overflow-wrap: anywhere; }
h2 { font: 500 1.45rem var(--font-heading); }
.brand { font: 600 1.15rem var(--font-heading); }
@media (width < 72rem) { .shell > header > small { display: none; } }
@media (48rem <= width < 56rem) { .shell > header nav svg { display: none; } }
.stats dd { font: 500 clamp(1.3rem, 2.3vw, 1.85rem) var(--font-heading); overflow-wrap: anywhere; }
.alert { display: block; max-width: none; }
.alert, hgroup { overflow-wrap: anywhere; }
.alert + .stats { margin-top: 1.75rem; }
form > p { margin: 0; }
.card { padding: clamp(1rem, 3vw, 1.75rem); }

/* Each place has one color everywhere. The four priority classes are shades of green. */
.tone-offset { --tone: light-dark(#7a5c9e, #b79ddb); }
.tone-secured { --tone: light-dark(#2c5890, #82aee6); }
.tone-costs { --tone: light-dark(#164a45, #4fa79c); }
.tone-wages { --tone: light-dark(#1f7566, #5fc4ab); }
.tone-deposits { --tone: light-dark(#35824f, #86cf94); }
.tone-taxes { --tone: light-dark(#5f7d2c, #b3cf78); }
.tone-ordinary { --tone: light-dark(#ad6410, #e8ab55); }
.tone-deferred { --tone: light-dark(#6f6a62, #aaa49a); }
.tone-rejected { --tone: light-dark(#ab3a35, #ec8c85); }

/* In every bar, hatching is what's owed and solid color is what's paid. */
.unpaid {
  background: repeating-linear-gradient(
    135deg,
    color-mix(in srgb, var(--tone) 38%, transparent) 0 2px,
    color-mix(in srgb, var(--tone) 12%, transparent) 2px 7px
  );
}
.paid { height: 100%; background: var(--tone); }

.rank {
  display: inline-grid;
  flex: none;
  place-items: center;
  width: 1.3rem;
  height: 1.3rem;
  border-radius: 50%;
  background: var(--tone);
  color: var(--card);
  font: 700 0.75rem var(--font-sans);
}

.unpaid, .paid, .rank { print-color-adjust: exact; }

.halves { display: grid; grid-template-columns: repeat(2, minmax(0, 1fr)); align-items: start; gap: 1.5rem 2.5rem; }
@media (width < 56rem) { .halves { grid-template-columns: minmax(0, 1fr); } }

.pair, .choices { display: grid; grid-template-columns: repeat(2, minmax(0, 1fr)); }
.pair { gap: 1rem; }
@media (width < 30rem) { .pair { grid-template-columns: minmax(0, 1fr); } }

/* Radio buttons that are drawn as tiles. */
.choices { gap: 0.5rem; }
.choices label {
  width: auto;
  margin: 0;
  padding: 0.75rem;
  border: 1px solid var(--border);
  border-radius: var(--radius);
  background: var(--card);
  cursor: pointer;
}
.choices label:hover { border-color: var(--primary); }
.choices label:has(:checked) { border-color: var(--primary); box-shadow: 0 0 0 1px var(--primary); }

@media print { .shell > header { display: none; } }

/* A dialog stays centered, though the layout that it's drawn in sets its children's margins. */
dialog { margin: auto; }
.follow-up { width: 35rem; overflow-wrap: anywhere; }
