.again { display: flex; gap: 8px }
.again button { flex: 1 }
.who { display: flex; align-items: center; gap: 7px }
.swatch { width: 10px; height: 10px; border-radius: 50%; background: oklch(62% 0.19 var(--hue)) }
.ending { display: grid; line-height: 1.2 }
.inside { color: #ffb0a0 }
small { color: var(--muted-foreground) }
.scrubber { display: grid; grid-template-columns: 88px 1fr auto; gap: 10px; align-items: center }
time { font-variant-numeric: tabular-nums }
