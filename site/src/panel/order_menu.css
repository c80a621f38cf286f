.heading { display: flex; justify-content: space-between; gap: 20px; margin: 0; padding: 6px 8px }
.heading span, .outlook, small { color: var(--muted-foreground) }

/* Its height is fixed, so that the items stay under the pointer as its words change. */
.outlook { height: 44px; margin: 4px 0 0; padding: 6px 8px 0; border-top: 1px solid var(--border); font-size: 12.5px; line-height: 1.35 }

.words { display: grid; padding-block: 3px; text-align: start; line-height: 1.25 }
