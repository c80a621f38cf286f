.controls { display: grid; grid-template-columns: 1fr auto auto auto auto; gap: 4px; align-items: center }
p { display: flex; flex-wrap: wrap; align-items: baseline; column-gap: 4px; margin: 0; color: var(--muted-foreground); line-height: 1.1; white-space: nowrap }
strong { color: var(--foreground); font-size: 1.7rem; font-variant-numeric: tabular-nums; line-height: 1 }
progress { grid-column: 1 / -1; width: 100%; height: 4px }
button[aria-pressed="true"] { border-color: var(--primary); color: var(--primary-text) }

/* There's no room for the clock beside four buttons that a finger can hit. */
@media (max-width: 359px) {
  .controls { grid-template-columns: 1fr auto auto auto }
  p { grid-column: 1 / -1 }
}
