path { fill: none; stroke-linecap: round; stroke-linejoin: round; }

.edge { fill: var(--light); fill-opacity: 0.14; stroke: var(--light); }
.glow { stroke: var(--light); stroke-opacity: 0.26; }
.tube { stroke: #fffdf4; stroke-width: 1.25; }

.traced { --light: var(--shop); }
.traced .edge { fill-opacity: 0.36; }

.way { fill: var(--shop); fill-opacity: 0.22; stroke: var(--shop); stroke-dasharray: 1 1; }

.glimmer { --light: var(--gold); cursor: pointer; }
.glimmer .edge { animation: glimmer 1.1s ease-in-out infinite alternate; }
.glimmer .tube { stroke: #fff0bd; }

.sparkle { fill: #fff6d6; animation: glimmer 0.7s ease-in-out infinite alternate; }
.sparkle.late { animation-direction: alternate-reverse; }

@keyframes glimmer { to { opacity: 0.45; } }
