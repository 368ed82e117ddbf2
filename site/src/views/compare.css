.copies { display: grid; justify-items: start; gap: 2px; }
.copy, .merged { display: flex; align-items: center; gap: 0.5rem; white-space: nowrap; }
.copy { padding: 0.15rem 0.5rem; border-radius: 4px; font-variant-numeric: tabular-nums; }
.copy.kept { background: var(--side-wash); box-shadow: inset 3px 0 var(--side); }

@media (width < 40rem) {
  .copy { flex-wrap: wrap; row-gap: 0; }
}
