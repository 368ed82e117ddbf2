.quilt { display: flex; gap: 0.75rem; }
.names, .column { display: grid; grid-template-rows: 1.25rem 1.25rem 2.5rem; gap: 3px; }
.names { align-items: center; font-size: 0.8rem; white-space: nowrap; }
.cloth { display: flex; flex: 1; gap: min(3px, 0.2%); min-width: 0; }
.column { flex-basis: 0.55%; min-width: 0; cursor: pointer; transition: translate 0.12s; }
.column:hover { translate: 0 -3px; }

i { position: relative; display: block; min-width: 0; border-radius: 3px; }
i { background: color-mix(in srgb, var(--side) 30%, var(--card)); }
i.kept { background: var(--side); }
i.nothing { border: 1px dashed var(--gap-line); background: none; }
i.suspect { background-image: repeating-linear-gradient(135deg, #0000 0 3px, var(--card) 3px 5px); }
.legend i.suspect { background-color: var(--side); }

i.error {
  --stroke: #0000 calc(50% - 1px), var(--error) 0 calc(50% + 1px), #0000 0;
  background:
    linear-gradient(45deg, var(--stroke)) center / 8px 8px no-repeat,
    linear-gradient(135deg, var(--stroke)) center / 8px 8px no-repeat,
    var(--error-wash);
}

i.merged { margin-top: 5px; transition: background-color 0.3s; }
i.merged.kept { outline: 1px dashed #fff9; outline-offset: -4px; }

i.mixed::after, i.dot {
  width: 12px;
  height: 12px;
  border: 2px solid var(--card);
  border-radius: 50%;
  background: var(--mixed);
}

i.mixed::after { content: ""; position: absolute; bottom: -6px; left: calc(50% - 8px); z-index: 1; }

.legend {
  display: flex;
  flex-wrap: wrap;
  justify-content: end;
  gap: 0.2rem 1.1rem;
  margin: 0;
  padding: 0;
  color: var(--muted-foreground);
  font-size: 0.78rem;
}

.legend li { display: flex; align-items: center; gap: 3px; margin: 0; }
.legend i { width: 14px; height: 14px; }
.legend i:last-of-type { margin-inline-end: 3px; }
