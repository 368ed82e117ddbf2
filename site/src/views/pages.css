.index small.mixed { color: var(--mixed); font-weight: 600; }
.detail { display: grid; grid-template-columns: minmax(0, 1fr); gap: 1rem; }
h2 { display: flex; flex-wrap: wrap; align-items: center; gap: 0.6rem; font-size: 1.35rem; }

.chart, .key { --window: color-mix(in srgb, var(--success) 17%, transparent); }

.lane, .axis {
  display: grid;
  grid-template-columns: minmax(0, 13rem) minmax(0, 1fr) 7.5rem;
  align-items: center;
  column-gap: 1.25rem;
  font-size: 0.9rem;
}

.track {
  position: relative;
  align-self: stretch;
  min-height: 2.5rem;
  background: linear-gradient(var(--border), var(--border)) center / 100% 1px no-repeat;
}

.window { position: absolute; inset-block: 0; min-width: 2px; background: var(--window); }

.dot {
  display: inline-block;
  width: 14px;
  height: 14px;
  border: 2px solid var(--side, var(--muted-foreground));
  border-radius: 50%;
  background: var(--card);
}

.track .dot { position: absolute; top: 50%; translate: -50% -50%; transition: left 0.3s; }
.dot.kept { background: var(--side, var(--muted-foreground)); }
.stray .dot.kept { box-shadow: 0 0 0 2px var(--card), 0 0 0 4px var(--mixed); }
.when { line-height: 1.15; font-variant-numeric: tabular-nums; }
.when small { display: block; color: var(--mixed); font-weight: 600; }
.twin { grid-column: 2 / -1; padding-block: 0.3rem; color: var(--success); }

.axis { padding-top: 0.3rem; color: var(--muted-foreground); font-size: 0.78rem; white-space: nowrap; }
.axis span { grid-area: 1 / 2; }
.axis span + span { justify-self: end; }

.key { display: flex; flex-wrap: wrap; gap: 0.3rem 1.25rem; margin: 0; font-size: 0.78rem; }
.key span { display: flex; align-items: center; gap: 0.35rem; color: var(--muted-foreground); }
.swatch { width: 14px; height: 14px; background: var(--window); }

@media (width < 40rem) {
  .lane, .axis { grid-template-columns: minmax(0, 1fr) auto; }
  .lane { padding-top: 0.5rem; }
  .track, .axis span { grid-area: 2 / 1 / 3 / 3; }
  .track { min-height: 1.6rem; margin-inline: 0.6rem; }
  .when { text-align: end; }
  .twin { grid-column: 1 / -1; }
}
