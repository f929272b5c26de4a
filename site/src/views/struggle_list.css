small { display: block; color: var(--muted-foreground); font-size: 0.75rem; font-weight: 400 }

.dots { display: inline-flex; gap: 2px; align-items: center }
.dots i { width: 9px; height: 9px; border-radius: 50%; background: var(--fate) }
