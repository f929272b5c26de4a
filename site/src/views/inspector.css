.inspector {
  display: flex;
  flex-wrap: wrap;
  gap: 0.5rem;
  align-items: start;
  min-height: 5.6rem;
  padding: 0.6rem 0.9rem;
  outline: none;
  overflow-wrap: anywhere;
}

p { margin: 0; font-size: 0.8125rem }
h3 { font-size: 1.05rem; line-height: 1.3 }

.hint { max-width: 34rem; margin: auto; color: var(--muted-foreground); text-align: center }
.details { flex: 1; min-width: 0 }
.facts { color: var(--muted-foreground); font-variant-numeric: tabular-nums }
.story { display: flex; flex-wrap: wrap; gap: 0.2rem 0.9rem; align-items: center; margin-top: 0.3rem }
.story button { font-size: inherit; text-align: start; white-space: normal }
.verdict { padding: 0 0.5rem; border-radius: 3px; background: var(--fate); color: var(--on-fate) }
button.verdict { width: auto; font-weight: 600 }

.batch { display: grid; grid-template-columns: repeat(auto-fit, minmax(min(17rem, 100%), 1fr)); gap: 0.5rem 0.9rem; width: 100% }
.batch :global(.rows) { max-height: 8rem; border: 1px solid var(--border); border-radius: var(--radius); font-size: 0.8125rem }
h4 { margin: 0; font-size: 0.875rem }
.action { flex: 1; min-width: 0; overflow: hidden; text-overflow: ellipsis; white-space: nowrap }
.fate { flex: none; color: var(--muted-foreground) }
.fate::before { content: ""; display: inline-block; width: 9px; height: 9px; margin-inline: 0.4rem; border-radius: 50%; background: var(--fate) }
