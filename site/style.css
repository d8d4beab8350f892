@import "stet/look";

@palette { color: #8a63ff }

:root {
  --font-sans: ui-rounded, "Avenir Next", "Segoe UI", system-ui, sans-serif;
  --font-size: 15px;
  --night: #07051a;
  --mist: #c3bbe8;
  --gold: #ffd25e;
  --board: min(100dvh - 6rem, 100vw - 31rem);
}

:root, body { background: var(--night); }

.noodles { --shop: #ff5a7e; }
.tea { --shop: #3dffb5; }

.neon {
  color: #fff;
  font-weight: 600;
  text-shadow: 0 0 0.1em var(--shop), 0 0 0.45em var(--shop), 0 0 1.1em var(--shop);
}

main.street {
  display: grid;
  grid-template:
    "left board right" auto
    "left tray right" 5.5rem / minmax(0, 24rem) var(--board) minmax(0, 24rem);
  place-content: center;
  min-height: 100dvh;
  background: none;
  outline: none;
}

@media (prefers-reduced-motion: reduce) {
  *, ::before, ::after { animation: none !important; }
}
