.tray {
  grid-area: tray;
  display: grid;
  grid-template-columns: 4.75rem 1fr 4.75rem;
  gap: 0.35rem 0.6rem;
  width: min(30rem, 100% - 1.5rem);
  margin-inline: auto;
}

button { height: 3rem; border-radius: 0.8rem; font-size: 1.1rem; }

.label {
  display: flex;
  align-items: center;
  height: 3rem;
  padding-inline: 0.7rem;
  border: 2px dashed color-mix(in srgb, var(--shop) 55%, transparent);
  border-radius: 0.8rem;
  background: #0b0824cc;
}

.word { flex: 1; color: #fff; font-size: clamp(1.1rem, 5vw, 1.8rem); letter-spacing: 0.14em; text-align: center; }

[role="timer"] { width: 2ch; color: var(--mist); font-variant-numeric: tabular-nums; text-align: right; }
.urgent { color: var(--gold); font-weight: 700; scale: 1.4; }

p { grid-column: 1 / -1; min-height: 1.5rem; margin: 0; color: var(--mist); text-align: center; }
