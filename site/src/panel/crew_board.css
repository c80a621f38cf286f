section { display: grid; gap: 5px }

.member {
  display: grid;
  grid-template-columns: 92px minmax(0, 1fr);
  border: 1px solid var(--border);
  border-radius: var(--radius);
  background: var(--card);
}

.picked { border-color: var(--primary); box-shadow: 0 0 0 1px var(--primary) }
.who { display: flex; align-items: start; justify-content: start; gap: 7px; padding: 8px; font-weight: 600 }
.who:hover, .cancel:hover { color: var(--primary-text) }

.helmet {
  width: 22px;
  border-radius: 11px 11px 4px 4px;
  background: #ffcf33;
  color: #2b1d00;
  text-align: center;
}

ol { margin: 0; padding: 5px 4px 5px 0; list-style: none; font-size: 13px; align-self: center }
li { display: flex; align-items: center; gap: 6px; min-height: 26px; margin: 0; line-height: 1.2 }
li span { flex: 1 }
li + li { color: var(--muted-foreground) }
.idle { color: var(--primary-text); font-style: italic }
.cancel { display: grid; place-items: center; width: 26px; height: 26px; color: var(--muted-foreground) }
