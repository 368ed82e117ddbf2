.welcome {
  display: grid;
  grid-template-columns: repeat(auto-fit, minmax(min(100%, 26rem), 1fr));
  align-items: center;
  gap: 2rem 3rem;
  padding-block: 1rem;
}

.pitch { display: grid; gap: 1rem; }
h1 { margin: 0; font-size: clamp(1.8rem, 3.4vw, 2.6rem); line-height: 1.12; }
.pitch p { margin: 0; font-size: 1.05rem; color: var(--muted-foreground); }

.sketches {
  display: grid;
  grid-template-columns: 1fr auto 1fr auto 1.25fr;
  align-items: center;
  gap: 0.6rem;
}

.sketches > span { padding-bottom: 1.6rem; font: 1.6rem var(--font-heading); }
figure { margin: 0; }
figure:nth-of-type(1) { rotate: -2deg; }
figure:nth-of-type(2) { rotate: 1.5deg; }
figcaption { margin-top: 0.4rem; font: italic 1rem var(--font-heading); text-align: center; }

.window {
  display: grid;
  grid-template: 1fr 2fr 1.6fr 0.8fr / 1fr 1.3fr 1.3fr;
  gap: 4px;
  aspect-ratio: 4 / 5;
  padding: 6px;
  border: 1px solid var(--border);
  border-top: 12px solid var(--foreground);
  border-radius: 6px;
  background: var(--card);
  box-shadow: 0 6px 18px -8px #0005;
}

i {
  display: grid;
  place-items: center;
  border-radius: 3px;
  background: var(--side);
  outline: 1.5px dashed #fffb;
  outline-offset: -5px;
}

i:nth-child(1), i:nth-child(6) { grid-column: span 3; }
i:nth-child(2) { grid-row: span 2; }
i:nth-child(3) { grid-column: span 2; }
i.gap { border: 1.5px dashed var(--gap-line); background: none; outline: none; }

i.error {
  background: var(--error-wash);
  color: var(--error);
  font: bold 0.8rem var(--font-mono);
  outline: none;
}

.formats p { max-width: 48rem; margin-block: 0.6rem; }
