ul { display: grid; gap: 4px; margin: 0; padding: 0 }
li { display: flex; align-items: start; gap: 8px; margin: 0 }
li > span:not(.star) { flex: 1 1 auto; white-space: nowrap }
b { color: #7fe0a8; text-align: end }
.missed { color: #ffb0a0 }
.star { color: #6f7aa8 }
.earned { color: #ffcf33 }
.earned :global(svg) { fill: currentColor }
