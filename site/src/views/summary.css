.summary {
  display: grid;
  grid-template-columns: minmax(0, 1fr) minmax(0, 1fr);
  gap: 1rem 3rem;
  align-items: center;
}

h2 { font-size: 1.7rem; font-weight: 400; line-height: 1.15 }
h2 strong { color: var(--surviving) }

.worst { margin: 0.3rem 0 0; overflow-wrap: anywhere }
.uncharged { margin: 0.4rem 0 0; color: var(--muted-foreground); font-size: 0.8125rem }
.uncharged select { display: inline-block; width: auto; min-height: 0; height: 1.5rem; padding-block: 0; font-size: inherit }

dl { display: grid; grid-template-columns: repeat(4, 1fr); gap: 0.75rem 1rem; margin: 0.75rem 0 0 }
dt { color: var(--foreground); font-size: 0.8125rem; font-weight: 600 }
dd { margin: 0 }

dt::before {
  content: "";
  display: inline-block;
  width: 0.65rem;
  height: 0.65rem;
  margin-right: 0.4rem;
  border-radius: 2px;
  background: var(--fate);
}

.time { font-family: var(--font-heading); font-size: 1.4rem; line-height: 1.25 }
.count { color: var(--muted-foreground); font-size: 0.75rem }

@media (width < 900px) {
  .summary { grid-template-columns: minmax(0, 1fr) }
}

@media (width < 560px) {
  dl { grid-template-columns: 1fr 1fr }
}
