.rules { display: block; margin: 0; }
dt { display: flex; align-items: center; gap: 0.6rem; color: inherit; font-weight: 600; }
dd { margin: 0.15rem 0 0 1.9rem; }
dd + dt { margin-top: 1rem; }
