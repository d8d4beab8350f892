.tray {
  grid-area: tray;
  display: grid;
  --button: clamp(3.25rem, 100% / 3 - 2.25rem, 4.75rem);
  grid-template-columns: var(--button) 1fr var(--button);
  gap: 0.8rem 0.6rem;
  width: min(30rem, 100% - 1.5rem);
  margin-inline: auto;
}

button { height: 3rem; padding-inline: 0; border-radius: 0.8rem; font-size: 1.1rem; }

.label {
  container-type: inline-size;
  position: relative;
  display: flex;
  align-items: center;
  height: 3rem;
  padding-inline: 0.7rem;
  border: 2px dashed color-mix(in srgb, var(--shop) 55%, transparent);
  border-radius: 0.8rem;
  background: #0b0824cc;
}

.word { flex: 1; color: #fff; font-size: clamp(1.1rem, 5vw, 1.8rem); letter-spacing: 0.14em; text-align: center; }

/* A long word shrinks to fit, or it would push Sew aside. */
.label .word { font-size: min(clamp(1.1rem, 5vw, 1.8rem), (100cqi - 1.25rem) / var(--letters)); }

/* These hang on the label's lower edge and take up no room, so nothing shifts when they come. */
.paths, .back {
  position: absolute;
  top: calc(100% - 0.5rem);
  left: 50%;
  translate: -50%;
  gap: 0.35rem;
  height: 1.4rem;
  min-height: 0;
  padding: 0 0.3rem 0 0.55rem;
  border-color: var(--gold);
  border-radius: 0.5rem;
  color: var(--gold);
  font-size: 0.85rem;
  white-space: nowrap;
}

.back { left: -0.2rem; translate: none; padding: 0 0.55rem 0 0.3rem; border-color: var(--shop); color: var(--shop); }
.back ~ .paths { right: -0.2rem; left: auto; translate: none; }

/* A finger needs a larger target than what's drawn. */
.paths::before, .back::before { content: ""; position: absolute; inset: -0.8rem -0.5rem; }
.back::before, .back ~ .paths::before { inset-inline: 0; }
kbd { padding-block: 0; color: inherit; font-size: inherit; line-height: 1; }

/* A narrow label has room for both only without their keys. */
@container (max-width: 13rem) {
  .back, .back ~ .paths { padding-inline: 0.3rem; font-size: min(0.85rem, 9.5cqi); }
  .back kbd, .back ~ .paths kbd { display: none; }
}

[role="timer"] { width: 2ch; color: var(--mist); font-variant-numeric: tabular-nums; text-align: right; }
.urgent { color: var(--gold); font-weight: 700; scale: 1.4; }

p { grid-column: 1 / -1; min-height: 1.5rem; margin: 0; color: var(--mist); text-align: center; }

/* A refusal and an offer share the room that one of them usually has. */
.advice.long { font-size: 0.8rem; }
