.boxes {
  display: grid;
  grid-template-columns: repeat(auto-fit, minmax(min(100%, 24rem), 1fr));
  gap: 1.25rem;
}

.box {
  --code-min-height: 11rem;
  --code-max-height: 17rem;
  display: flex;
  flex-direction: column;
  gap: 0.6rem;
  min-width: 0;
  padding: 1rem;
  border: 2px dashed var(--side);
  border-radius: var(--radius);
  background: var(--card);
}

.box.dropping { background: var(--side-wash); }
h2 { display: flex; align-items: center; gap: 0.5rem; font-size: 1.15rem; }
p, .problems { margin: 0; font-size: 0.875rem; }
.problems { padding: 0; list-style: none; color: var(--error); overflow-wrap: anywhere; }
