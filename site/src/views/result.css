.result, section { display: grid; grid-template-columns: minmax(0, 1fr); }
.result { gap: 2rem; }
section { gap: 0.6rem; }
h2 { margin: 0; font: bold 1.3rem var(--font-heading); }
.pending { margin-inline-start: auto; color: var(--muted-foreground); }
.also-try { display: block; max-width: 26rem; white-space: normal; }
