p { display: flex; gap: 8px; margin: 4px 0 0; font-size: 13px; line-height: 1.3 }
p + p { opacity: 0.75 }
time { color: var(--muted-foreground); font-variant-numeric: tabular-nums }
.alarm { color: #ffb0a0 }
.hint { color: var(--primary-text) }
