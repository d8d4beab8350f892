path, circle { fill: none; stroke-linecap: round; pointer-events: none; }

.thread-glow { stroke: var(--shop); stroke-opacity: 0.7; }
.thread { stroke: #fff; }

.ring { fill: var(--shop); fill-opacity: 0.1; stroke: var(--shop); stroke-width: 7; stroke-dasharray: 1 1; }
.shadow { fill: #0007; }
.steel { fill: #f1f4ff; fill-rule: evenodd; stroke: #8f9bc9; stroke-width: 4; }
.tail { stroke: var(--shop); stroke-width: 9; }
