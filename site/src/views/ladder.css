.ladder { position: relative; padding-left: var(--ribbons); --ribbons: 30%; }

.ladder > svg { position: absolute; left: 0; width: var(--ribbons); height: 100%; }
rect { fill: var(--tone); }

/* The outline keeps the thinnest slice in sight. */
path { fill: var(--tone); stroke: var(--tone); opacity: 0.45; vector-effect: non-scaling-stroke; }

/* The rungs have to be equally high, for the ribbons to meet them. */
ol { display: grid; grid-auto-rows: 1fr; margin: 0; padding: 0; list-style: none; }

.rung {
  display: grid;
  grid-template-columns: auto 1fr auto;
  align-content: center;
  align-items: center;
  gap: 0 0.5rem;
  min-height: 3.1rem;
  margin: 0;
  padding: 0.2rem 0.6rem;
  border-left: 3px solid var(--border);
  color: var(--muted-foreground);
  font-size: 0.9rem;
  line-height: 1.25;
}
.rung + .rung { box-shadow: 0 1px var(--border) inset; }
.rung:not(.taken) .rank { background: var(--muted); color: inherit; }
.taken { border-color: var(--tone); background: color-mix(in srgb, var(--tone) 8%, transparent); color: inherit; }
.taken .name { font-weight: 600; }

.payment { display: flex; grid-column: 2 / -1; align-items: center; justify-content: space-between; gap: 0.5rem; }
.gauge { width: 40%; height: 0.45rem; }
strong, small { text-align: right; }

@media (prefers-reduced-motion: no-preference) { path, rect, .paid { transition: all 0.3s; } }

@media (width < 36rem) {
  .ladder { --ribbons: 14%; }
  .rung { column-gap: 0.35rem; padding-inline: 0.4rem; font-size: 0.82rem; }
}
