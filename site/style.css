@import "stet/look";

@palette { color: #8a63ff }

:root {
  --font-sans: ui-rounded, "Avenir Next", "Segoe UI", system-ui, sans-serif;
  --font-size: 15px;
  --night: #07051a;
  --mist: #c3bbe8;
  --gold: #ffd25e;
  --board: min(100dvh - 6rem, 56vw);
}

:root, body { background: var(--night); }

.noodles { --shop: #ff5a7e; }
.tea { --shop: #3dffb5; }
.nobody { --shop: #a98bff; }

.neon {
  color: #fff;
  font-weight: 600;
  text-shadow: 0 0 0.1em var(--shop), 0 0 0.45em var(--shop), 0 0 1.1em var(--shop);
}

.panel {
  padding: 1.2rem;
  border: 1px solid #8a63ff66;
  border-radius: 1.2rem;
  background: #0a0722f0;
  box-shadow: 0 0.5rem 3rem #000a;
}

/* A pause is no time to study the quilt. */
dialog::backdrop { background: #07051ab0; backdrop-filter: blur(1rem); }

button { border: 1px solid #8a63ff66; background: #171040; color: #fff; }
button:enabled:hover { filter: brightness(1.25); }

button.bright:enabled {
  border-color: transparent;
  background: var(--shop);
  box-shadow: 0 0 1.4rem -0.2rem var(--shop);
  color: var(--night);
  font-weight: 700;
}

main.street {
  display: grid;
  grid-template:
    "left board right" auto
    "left tray right" 5.5rem / minmax(0, 24rem) var(--board) minmax(0, 24rem);
  place-content: center;
  min-height: 100dvh;
  isolation: isolate;
  overflow-x: clip;
  background: none;
  outline: none;
}

@media (orientation: portrait) {
  :root { --board: min(100vw, max(100dvh - 19rem, 17.5rem)); }

  main.street {
    grid-template:
      "top top" auto
      "left right" auto
      "board board" auto
      "tray tray" var(--tray) / 50% 50%;
    --tray: 7rem;
  }

  main.street.demo { --tray: 2.6rem; }
}

/* The quilt shrinks no further here, so the rest closes up, to keep the advice in the window. */
@media (orientation: portrait) and (max-height: 37rem) {
  main.street { --tray: 6.75rem; --squeezed: 0.25rem; }
}

/* In a narrow window, the menu takes the rules' column too, and they go underneath. */
@media (orientation: landscape) and (max-width: 70rem) {
  main.street.demo {
    grid-template:
      "left board" auto
      "left tray" 3rem
      "right right" auto / minmax(0, 24rem) var(--board);
  }
}

/* On a phone that's on its side, the quilt takes the whole height. */
@media (orientation: landscape) and (max-height: 32rem) {
  main.street:not(.demo) {
    --board: min(100dvh, 50vw);
    grid-template:
      "board top top" auto
      "board left right" 1fr
      "board tray tray" 7rem / var(--board) minmax(0, 14rem) minmax(0, 14rem);
  }
}

@media (prefers-reduced-motion: reduce) {
  *, ::before, ::after { animation: none !important; }
}
