.lead { font-size: 1.05rem }
.calls { display: grid; gap: 6px }

.call {
  display: grid;
  grid-template-columns: 1fr auto;
  gap: 4px 8px;
  padding: 9px 12px;
  border: 1px solid var(--border);
  border-radius: var(--radius);
  text-align: start;
}

.call:hover { background: var(--card) }
.call[aria-pressed="true"] { border-color: var(--primary); background: var(--card) }
.call strong { font-family: var(--font-heading); font-size: 1.05rem }
.stars { display: flex; gap: 2px }
.story { grid-column: 1 / -1; color: var(--muted-foreground) }
