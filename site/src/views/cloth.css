.dye-0 { --neon: #4d7dff; --fabric: #0d1544; --pale: #a9c0ff; }
.dye-1 { --neon: #9a5cff; --fabric: #1c0f43; --pale: #cdb0ff; }
.dye-2 { --neon: #22b8f0; --fabric: #071f3a; --pale: #94dcf8; }
.dye-3 { --neon: #d84cf0; --fabric: #280c39; --pale: #eba8f7; }
.dye-4 { --neon: #6f66ff; --fabric: #131038; --pale: #b9b4ff; }

path { fill: none; stroke-linecap: round; stroke-linejoin: round; }

.small { fill: var(--fabric); stroke: var(--neon); stroke-width: 2; stroke-linejoin: bevel; }
.fabric { fill: var(--fabric); stroke: var(--neon); }
.glow { stroke: var(--neon); stroke-opacity: 0.2; }
.pieces { fill: var(--neon); fill-opacity: 0.1; }
.stitches { stroke: var(--pale); stroke-opacity: 0.4; stroke-dasharray: 1 1; stroke-linecap: butt; }
.letter { stroke: var(--pale); stroke-width: 1; }

.spent { animation: sputter 0.5s steps(1) both; }
.relit { animation: relight 0.7s steps(1); }
.spent.relit { animation: sputter 0.5s steps(1) both; }

@keyframes sputter { 0% { opacity: 0.5; } 35% { opacity: 0.9; } 70%, 100% { opacity: 0.2; } }
@keyframes relight { 0% { opacity: 0.2; } 25% { opacity: 0.9; } 45% { opacity: 0.35; } 75% { opacity: 1; } }
