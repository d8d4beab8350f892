ol { display: grid; gap: 0.7rem; margin: 0; padding-left: 1.3rem; color: var(--mist); }
li { margin: 0; line-height: 1.45; }
strong { color: #fff; }
em { color: var(--gold); font-style: normal; text-shadow: 0 0 0.6em var(--gold); }

.keys { margin: 0.9rem 0 0; color: var(--mist); font-size: 0.85rem; line-height: 1.9; }

@media (hover: none) and (pointer: coarse) {
  .keys { display: none; }
}

@media (max-height: 45rem) {
  ol { gap: 0.5rem; font-size: 0.9rem; }
  li { line-height: 1.35; }
}
