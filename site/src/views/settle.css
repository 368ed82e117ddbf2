.question { margin: 0; padding-inline-start: 0.8rem; border-inline-start: 3px solid var(--warning); }
.question strong { display: block; }
