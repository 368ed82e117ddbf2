.page { max-width: 78rem; margin-inline: auto; padding: 0 clamp(0.75rem, 3vw, 2rem) 4rem; }
header { display: flex; flex-wrap: wrap; align-items: center; gap: 0.25rem; min-height: 4rem; }
main { display: grid; grid-template-columns: minmax(0, 1fr); gap: 1.25rem; }

.name {
  display: flex;
  align-items: center;
  gap: 0.6rem;
  margin-inline-end: auto;
  font: bold 1.2rem var(--font-heading);
}

.logo { display: flex; }

.logo i {
  width: 1.15rem;
  height: 1.4rem;
  border-radius: 3px;
  background: var(--side);
  outline: 1px dashed #fffc;
  outline-offset: -3px;
  rotate: -7deg;
}

.logo i + i { margin-inline-start: -0.3rem; rotate: 7deg; }

@media (width < 30rem) {
  .name { font-size: 1rem; }
  header { gap: 0; }
}
