.heading { display: flex; justify-content: space-between; gap: 20px; margin: 0; padding: 6px 8px }
.heading span, .nothing, small { color: var(--muted-foreground) }
.nothing { padding: 0 8px 6px }
.words { display: grid; padding-block: 3px; text-align: start; line-height: 1.25 }
