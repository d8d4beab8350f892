header {
  position: absolute;
  inset: 0 0 auto;
  z-index: 1;
  display: flex;
  justify-content: space-between;
  align-items: start;
  padding: 1rem 1.4rem;
  pointer-events: none;
}

.row { flex-wrap: nowrap; pointer-events: auto; }

h1 { margin: 0; color: #fff; font-size: 1.15rem; text-shadow: 0 0 0.8em #8a63ff; }
p { margin: 0; color: var(--gold); }

@media (orientation: portrait), (max-height: 32rem) {
  header { position: static; grid-area: top; align-items: center; padding: var(--squeezed, 0.6rem) 0.7rem; }
}

@media (max-width: 70rem) {
  /* A second line would push the advice out of the window. */
  h1, p { font-size: min(0.9rem, 4vw); }
}
