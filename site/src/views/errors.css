p, ul { margin: 0; padding: 0; }
ul { list-style: none; }
.intro { padding-bottom: 0.9rem; }

.group {
  display: flex;
  flex-wrap: wrap;
  align-items: center;
  gap: 0.5rem 2rem;
  margin: 0;
  padding-block: 0.9rem;
  border-top: 1px solid var(--border);
}

.facts { display: grid; flex: 1 1 22rem; gap: 0.3rem; min-width: 0; }
.finding { font-weight: 600; overflow-wrap: anywhere; }
