@import "stet/look";

@palette { color: #8a63ff }

:root { --board: 780px; }

body { background: #07051a; }
