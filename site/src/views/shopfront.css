.shopfront { container-type: inline-size; align-self: center; justify-self: center; width: min(13.5rem, 100% - 1.5rem); }
.shopfront.noodles { grid-area: left; }
.shopfront.tea { grid-area: right; }

.signboard {
  display: grid;
  justify-items: center;
  gap: 0.3rem;
  padding: 1.2rem 0.6rem 1rem;
  border: 2px solid color-mix(in srgb, var(--shop) 40%, var(--night));
  border-radius: 1.2rem;
  background: #0a0722e6;
  transition: border-color 0.4s, box-shadow 0.4s;
}

.lit .signboard {
  border-color: color-mix(in srgb, var(--shop) 45%, white);
  box-shadow: 0 0 0.4rem var(--shop), 0 0 2.6rem -0.4rem var(--shop), inset 0 0 1.8rem -0.6rem var(--shop);
}

svg, h2 { opacity: 0.5; transition: opacity 0.4s; }
.lit svg, .lit h2 { opacity: 1; }
svg { width: 6rem; filter: drop-shadow(0 0 0.5rem var(--shop)); }
h2 { margin: 0; font-size: 1.25rem; letter-spacing: 0.12em; text-transform: uppercase; white-space: nowrap; }

p { margin: 0; color: var(--mist); text-align: center; }
.steps strong { display: block; color: var(--shop); font-size: 2.6rem; line-height: 1.1; }
.pulls { color: var(--shop); font-size: 0.85rem; }
.after { color: var(--gold); }

.words {
  display: flex;
  flex-wrap: wrap;
  align-content: start;
  justify-content: center;
  gap: 0.35rem;
  height: 11rem;
  margin: 1.1rem 0 0;
  padding: 0;
  list-style: none;
}

li {
  margin: 0;
  padding: 0.1rem 0.5rem;
  border: 1px dashed color-mix(in srgb, var(--shop) 60%, transparent);
  border-radius: 0.4rem;
  background: #0a0722cc;
  color: var(--shop);
  font-size: 0.85rem;
  letter-spacing: 0.06em;
}

li.missed { color: var(--mist); font-style: italic; }

@media (orientation: portrait), (max-height: 32rem) {
  .shopfront { width: calc(100% - 1.2rem); }
  .signboard { grid-template-columns: auto 1fr; align-items: center; gap: 0 0.3rem; padding: 0.5rem; border-radius: 0.9rem; }
  svg { grid-row: span 2; width: 2.4rem; }
  .steps, .pulls { grid-column: 1 / -1; }
}

@media (orientation: portrait), (max-height: 36rem), (max-width: 60rem) {
  h2 { font-size: min(0.9rem, 3.3vw); letter-spacing: 0.03em; }
  p, .pulls { font-size: 0.8rem; line-height: 1.15; }
  .steps strong { display: inline; font-size: 1.25rem; }

  /* A second line would push the quilt down. */
  @container (max-width: 12.5rem) {
    .crowded { display: none; }
  }

  /* There's room for only the latest word. */
  .words { height: 1.7rem; margin-top: var(--squeezed, 0.5rem); }
  li:not(:last-child) { display: none; }
}

@media (orientation: landscape) and (max-width: 52rem) {
  .signboard { padding-inline: 0.3rem; }
  svg { max-width: 5vw; }
  h2 { font-size: 1.7vw; }
}
