.tray {
  grid-area: tray;
  display: grid;
  grid-template-columns: 4.75rem 1fr 4.75rem;
  gap: 0.35rem 0.6rem;
  width: min(30rem, 100% - 1.5rem);
  margin-inline: auto;
}

button { height: 3rem; border-radius: 0.8rem; font-size: 1.1rem; }

.word {
  height: 3rem;
  border: 2px dashed color-mix(in srgb, var(--shop) 55%, transparent);
  border-radius: 0.8rem;
  background: #0b0824cc;
  font-size: clamp(1.3rem, 5.5vw, 1.8rem);
  line-height: 2.75rem;
  letter-spacing: 0.16em;
  text-align: center;
}

p { grid-column: 1 / -1; min-height: 1.5rem; margin: 0; color: var(--mist); text-align: center; }
