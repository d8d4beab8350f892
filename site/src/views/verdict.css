.verdict {
  grid-area: tray;
  place-self: end center;
  z-index: 1;
  width: min(28rem, 100% - 1.5rem);
  margin-bottom: 1rem;
  text-align: center;
  animation: rise 0.5s ease-out;
}

h2 { margin: 0; font-size: clamp(1.3rem, 6vw, 1.8rem); }
p { margin: 0.4rem 0 1rem; color: var(--mist); }
.row { justify-content: center; }

@keyframes rise { from { opacity: 0; } }
