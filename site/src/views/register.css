.slices { display: flex; gap: 2px; width: 100%; min-width: 10rem; height: 0.6rem; margin-top: 0.3rem; }
.slices > div { min-width: 3px; border-radius: 2px; overflow: hidden; }

/* An offset or rejected slice isn't waiting for money, so it's hollow. */
.slices > :not(.unpaid) { border: 1px solid var(--tone); }
