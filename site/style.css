@import "stet/look";

@palette { color: #8fe05a }

:root { color-scheme: dark; }

body { margin: 0; background: #0b0a14; }

main { height: 100dvh; }

canvas { display: block; width: 100%; height: 100%; }
