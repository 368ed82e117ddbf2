.overview { display: grid; grid-template-columns: minmax(0, 1fr); gap: 0.8rem; }
.top { display: flex; flex-wrap: wrap; align-items: center; justify-content: space-between; gap: 0.5rem 2rem; }
h1 { margin: 0; font-size: 1.8rem; overflow-wrap: anywhere; }
dl { display: flex; flex-wrap: wrap; gap: 0.5rem 2.25rem; margin: 0; }
dt { font-size: 0.72rem; font-weight: 600; letter-spacing: 0.06em; text-transform: uppercase; }
dd { margin: 0; color: var(--muted-foreground); font-size: 0.85rem; }
dd b { color: var(--foreground); font: bold 1.6rem/1.1 var(--font-heading); }
.mixed dt, .mixed b { color: var(--mixed); }

.settings {
  display: flex;
  flex-wrap: wrap;
  justify-content: space-between;
  gap: 0.5rem 2rem;
  padding-top: 0.9rem;
  border-top: 1px dashed var(--gap-line);
  font-size: 0.9rem;
}

.settings span { display: flex; flex-wrap: wrap; align-items: center; gap: 0.4rem; }
input { width: 4.2rem; text-align: end; }
.last-day { flex-basis: 100%; }
.last-day input { width: 8.5rem; text-align: start; }
select { width: auto; }
.unread, .no-overlap { margin: 0; color: var(--error); font-size: 0.85rem; }
