.file-dialog { width: min(52rem, 100vw - 1.5rem); max-width: none; }
.close { position: absolute; top: 0.75rem; inset-inline-end: 0.75rem; }
.case { display: grid; grid-template-columns: minmax(0, 1fr); gap: 1rem; outline: none; }
hgroup { padding-inline-end: 2rem; }
h2.address { font-size: 1.25rem; }
p, dl, dd, ul, h3 { margin: 0; }
.users { font-size: 0.9rem; }

.cards {
  display: grid;
  grid-template-columns: repeat(auto-fit, minmax(min(100%, 15rem), 1fr));
  gap: 0.9rem;
}

.cards:empty, .row:empty { display: none; }

.copy-card {
  display: flex;
  flex-direction: column;
  gap: 0.7rem;
  max-width: 30rem;
  padding: 0.9rem;
  border: 2px solid var(--border);
  border-radius: var(--radius);
  font-size: 0.9rem;
}

.copy-card.kept { border: 2px dashed var(--side); background: var(--side-wash); }
h3 { display: flex; flex-wrap: wrap; align-items: center; gap: 0.3rem 0.5rem; font-size: 0.95rem; }
dl { display: grid; grid-template-columns: auto minmax(0, 1fr); align-items: baseline; gap: 0.2rem 0.8rem; }
dt { color: var(--muted-foreground); }
.evidence { padding: 0.4rem 0.6rem; border-radius: 4px; background: var(--error-wash); overflow-wrap: anywhere; }
.outlook { padding: 0; list-style: none; font-weight: 600; overflow-wrap: anywhere; }
.outlook .muted { font-weight: normal; }
.spoiled { color: var(--mixed); }
footer { display: flex; flex-wrap: wrap; align-items: center; gap: 0.5rem 1rem; min-height: 2rem; margin-top: auto; }
