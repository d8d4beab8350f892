section { place-self: center; width: min(20rem, 100% - 2.6rem); margin-block: 1rem; }
.menu { grid-area: left; display: grid; gap: 1.1rem; }
.rules { grid-area: right; }

hgroup { display: grid; gap: 1rem; }
h1 { margin: 0; font-size: clamp(2.2rem, 4.2vw, 3.8rem); line-height: 1.02; }
h1 small { display: block; margin-block: 0.35em; color: var(--gold); font-size: 0.38em; font-style: italic; font-weight: 400; text-shadow: none; }
h2 { margin: 0; color: var(--mist); font-size: 0.78rem; letter-spacing: 0.14em; text-transform: uppercase; }
.rules h2 { margin-bottom: 0.8rem; }
p { margin: 0; color: var(--mist); }

.choices { display: grid; grid-template-columns: 1fr 1fr; gap: 0.45rem; }
.choices.paces { grid-template-columns: 1fr 1fr 1fr; }
.choices h2 { grid-column: 1 / -1; }
.choices button { display: grid; gap: 0; height: auto; padding: 0.5rem 0.2rem; border-radius: 0.7rem; white-space: normal; }
.choices small { color: var(--mist); font-size: 0.78rem; font-weight: 400; }
.choices [aria-pressed="true"] { border-color: var(--gold); box-shadow: 0 0 0.9rem -0.2rem var(--gold); color: var(--gold); }

.start { height: 3.1rem; border-radius: 0.8rem; font-size: 1.25rem; }

@media (orientation: landscape) and (max-width: 70rem) {
  .rules { width: min(40rem, 100% - 2.6rem); }
}

@media (orientation: portrait) {
  section { width: min(26rem, 100% - 2rem); }
  .menu { display: contents; }
  .menu > * { grid-column: 1 / -1; justify-self: center; width: min(26rem, 100% - 2rem); margin-bottom: 0.9rem; }
  .menu hgroup { grid-row: 1 / 3; margin: 1rem 0 0; gap: 0.3rem; text-align: center; }
  h1 { font-size: clamp(1.3rem, 6vw, 1.8rem); }
  h1 small { display: inline; font-size: 0.55em; }
  .rules { grid-area: auto / 1 / auto / -1; margin-block: 0.6rem 1.5rem; }
}
