.queue { display: flex; height: 4.5rem; border-radius: var(--radius); overflow: hidden; }

.stretch { position: relative; container-type: inline-size; }
.stretch + .stretch::after { content: ""; position: absolute; inset: 0; border-left: 2px solid var(--card); }
.stretch .rank { position: absolute; top: 0.5rem; left: 0.5rem; background: var(--card); color: var(--foreground); }
@container (width < 2.3rem) { .stretch .rank { display: none; } }

/* The slider sticks out by half its thumb, so that the thumb's middle follows the bar exactly. */
input[type="range"] {
  appearance: none;
  position: relative;
  display: block;
  width: calc(100% + 1.5rem);
  max-width: none;
  height: 6.25rem;
  margin: -4.75rem -0.75rem 0;
  padding: 0;
  background: none;
  cursor: ew-resize;
  --marker:
    radial-gradient(circle at 50% calc(100% - 0.7rem), var(--card) 0.2rem, var(--foreground) 0.26rem 0.62rem, transparent 0.68rem),
    linear-gradient(var(--foreground) 0 0) top / 3px 90% no-repeat;
}
input::-webkit-slider-thumb { appearance: none; width: 1.5rem; height: 6.25rem; border: 0; border-radius: 0; background: var(--marker); box-shadow: none; }
input::-webkit-slider-runnable-track { background: none; }
input::-moz-range-track, input::-moz-range-progress { background: none; }
input::-moz-range-thumb { width: 1.5rem; height: 6.25rem; border: 0; border-radius: 0; background: var(--marker); }

.hint { margin: 0.25rem 0 0; font-size: 0.875em; }

.tiers { display: grid; grid-template-columns: repeat(6, 1fr); gap: 1.25rem 1rem; margin: 0; padding: 0; list-style: none; }
.tiers li { display: grid; align-content: start; gap: 0.15rem; overflow-wrap: anywhere; }
.tiers h3 { display: flex; align-items: center; gap: 0.4rem; margin: 0; font: 600 0.875rem var(--font-sans); }
.tiers strong { font: 1.75rem var(--font-heading); }
.tiers small { color: var(--muted-foreground); }

@media (width < 64rem) { .tiers { grid-template-columns: repeat(3, 1fr); } }
@media (width < 36rem) { .tiers { grid-template-columns: repeat(2, 1fr); } }
