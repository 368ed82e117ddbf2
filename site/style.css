@import "stet/look";

@palette { color: #17696f; gray: warm; buttons: ink }

/* Each crawl has a color of cloth, which it keeps wherever it's shown. */
:root {
  --font-heading: "Iowan Old Style", "Palatino Linotype", Georgia, "Liberation Serif", serif;
  --font-mono: ui-monospace, Menlo, Consolas, "Liberation Mono", monospace;
  --paper: light-dark(#f8f4ec, #171513);
  --crawl-a: light-dark(#1b7580, #58b9c4);
  --crawl-b: light-dark(#a8660c, #e5ab4f);
  --error: light-dark(#b3261e, #ff958b);
  --error-wash: color-mix(in srgb, var(--error) 13%, var(--card));
  --mixed: light-dark(#7a3fb0, #cba5f5);
  --gap-line: light-dark(#988e7e, #7d756a);
}

html, body { background: var(--paper); }
.side-a { --side: var(--crawl-a); }
.side-b { --side: var(--crawl-b); }
.side-a, .side-b { --side-wash: color-mix(in srgb, var(--side) 11%, var(--card)); }

.patch {
  display: inline-grid;
  flex: none;
  place-items: center;
  width: 1.4rem;
  height: 1.4rem;
  border-radius: 4px;
  background: var(--side);
  color: var(--card);
  font: bold 0.8rem var(--font-sans);
}

.patch.hole { border: 1.5px dashed var(--gap-line); background: none; }
.badge.mixed { background: color-mix(in srgb, var(--mixed) 14%, var(--card)); color: var(--mixed); }
.address { font-family: var(--font-mono); font-size: 0.92em; overflow-wrap: anywhere; }

button.link.address {
  display: inline;
  max-width: 100%;
  color: inherit;
  text-align: start;
  text-decoration-color: var(--gap-line);
  white-space: normal;
}

.file-links { display: inline-flex; max-width: 100%; flex-wrap: wrap; align-items: baseline; gap: 0.15rem 0.9rem; }

.panel {
  min-width: 0;
  padding: 1.1rem 1.25rem;
  border: 1px solid var(--border);
  border-radius: var(--radius);
  background: var(--card);
}

.panel, dialog { --row-background: var(--card); }

/* A list to choose from, beside the thing that's chosen. */
.browse { display: grid; grid-template-columns: 17rem minmax(0, 1fr); align-items: start; gap: 1.75rem; }
.index { max-height: 34rem; overflow-y: auto; }

.index button {
  display: grid;
  justify-content: stretch;
  justify-items: start;
  gap: 0.1rem;
  width: 100%;
  padding: 0.45rem 0.7rem;
  border-radius: 6px;
  outline-offset: -2px;
  text-align: start;
  white-space: normal;
}

.index button:hover, .index [aria-current="true"] { background: var(--paper); }
.index [aria-current="true"] { box-shadow: inset 3px 0 var(--foreground); }
.index small { color: var(--muted-foreground); }

@media (width < 50rem) {
  .browse { grid-template-columns: minmax(0, 1fr); gap: 1rem; }
  .index { max-height: 11.5rem; border-bottom: 1px solid var(--border); }
  .panel { padding-inline: 0.75rem; }
}
