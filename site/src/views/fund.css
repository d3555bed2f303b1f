li > div { overflow-wrap: anywhere; }
strong { min-width: 5rem; text-align: right; }
.total { border-top: 3px double var(--muted-foreground); font: 1.3rem var(--font-heading); }
