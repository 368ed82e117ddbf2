.whereabouts { display: grid; grid-template-columns: minmax(0, 1fr); align-items: start; gap: 0.6rem 2rem; font-size: 0.9rem; }
label { margin: 0; }
textarea { min-height: 3.6rem; max-height: 14rem; font-family: var(--font-mono); }
.index-pages { justify-self: start; }
.places { display: grid; gap: 0.3rem; margin: 0; padding: 0; list-style: none; overflow-wrap: anywhere; }
.places .address { margin-inline: 0.3rem; }
.refusal { color: var(--error); }
.set-aside { margin: 0; font-size: 0.85rem; }
.places .muted, .refusal { display: inline-block; }

@media (width >= 50rem) {
  .whereabouts { grid-template: auto 1fr / 26rem minmax(0, 1fr); }
  .places { grid-area: 1 / 2 / span 2; padding-top: 1.6rem; }
}
