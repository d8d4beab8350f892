.tray {
  grid-area: tray;
  display: grid;
  --button: clamp(3.25rem, 100% / 3 - 2.25rem, 4.75rem);
  grid-template-columns: var(--button) 1fr var(--button);
  gap: 0.8rem 0.6rem;
  width: min(30rem, 100% - 1.5rem);
  margin-inline: auto;
}

button { height: 3rem; padding-inline: 0; border-radius: 0.8rem; font-size: 1.1rem; }

.label {
  container-type: inline-size;
  position: relative;
  display: flex;
  align-items: center;
  height: 3rem;
  padding-inline: 0.7rem;
  border: 2px dashed color-mix(in srgb, var(--shop) 55%, transparent);
  border-radius: 0.8rem;
  background: #0b0824cc;
}

.word { flex: 1; color: #fff; font-size: clamp(1.1rem, 5vw, 1.8rem); letter-spacing: 0.14em; text-align: center; }

/* A long word shrinks to fit, or it would push Sew aside. */
.label .word { font-size: min(clamp(1.1rem, 5vw, 1.8rem), (100cqi - 1.25rem) / var(--letters)); }

/* It hangs on the label's lower edge and takes up no room, so nothing shifts when it comes. */
.paths {
  position: absolute;
  top: calc(100% - 0.5rem);
  left: 50%;
  translate: -50%;
  gap: 0.35rem;
  height: 1.4rem;
  min-height: 0;
  padding: 0 0.3rem 0 0.55rem;
  border-color: var(--gold);
  border-radius: 0.5rem;
  color: var(--gold);
  font-size: 0.85rem;
  white-space: nowrap;
}

/* A finger needs a larger target than what's drawn. */
.paths::before { content: ""; position: absolute; inset: -0.8rem -0.5rem; }
.paths kbd { padding-block: 0; color: inherit; font-size: inherit; line-height: 1; }

[role="timer"] { width: 2ch; color: var(--mist); font-variant-numeric: tabular-nums; text-align: right; }
.urgent { color: var(--gold); font-weight: 700; scale: 1.4; }

p { grid-column: 1 / -1; min-height: 1.5rem; margin: 0; color: var(--mist); text-align: center; }
