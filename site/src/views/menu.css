section { place-self: center; width: min(20rem, 100% - 2rem); }
.menu { grid-area: left; display: grid; gap: 1.1rem; }
.rules { grid-area: right; }

h1 { margin: 0; font-size: clamp(2.2rem, 4.2vw, 3.8rem); line-height: 1.02; }
h1 small { display: block; margin-block: 0.35em; color: var(--gold); font-size: 0.38em; font-style: italic; font-weight: 400; text-shadow: none; }
h2 { margin: 0; color: var(--mist); font-size: 0.78rem; letter-spacing: 0.14em; text-transform: uppercase; }
.rules h2 { margin-bottom: 0.8rem; }
p { margin: 0; color: var(--mist); }

.choices { display: grid; grid-template-columns: 1fr 1fr; gap: 0.45rem; }
.choices.paces { grid-template-columns: 1fr 1fr 1fr; }
.choices h2 { grid-column: 1 / -1; }
.choices button { display: grid; gap: 0; height: auto; padding: 0.5rem 0.2rem; border-radius: 0.7rem; white-space: normal; }
.choices small { color: var(--mist); font-size: 0.78rem; font-weight: 400; }
.choices [aria-pressed="true"] { border-color: var(--gold); box-shadow: 0 0 0.9rem -0.2rem var(--gold); color: var(--gold); }

.start { height: 3.1rem; margin-top: 0.3rem; border-radius: 0.8rem; font-size: 1.25rem; }
