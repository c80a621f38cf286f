.controls { display: grid; grid-template-columns: 1fr auto auto auto auto; gap: 4px; align-items: center }
p { color: var(--muted-foreground); white-space: nowrap }
strong { color: var(--foreground); font-size: 1.7rem; font-variant-numeric: tabular-nums; line-height: 1 }
progress { grid-column: 1 / -1; width: 100%; height: 4px }
button[aria-pressed="true"] { border-color: var(--primary); color: var(--primary-text) }
