.help { display: grid; gap: 10px }
.help > * { margin: 0 }
h2 { font-size: 1.3rem; outline: none }
h3 { font-size: 1.05rem }
li { margin-bottom: 5px; color: var(--muted-foreground); line-height: 1.35 }
b { color: var(--foreground) }
.points { display: grid; gap: 9px; margin: 0; padding: 0 }
.points li { display: flex; gap: 10px; margin: 0 }
.points :global(svg) { flex: none; margin-top: 2px; color: var(--primary-text) }
