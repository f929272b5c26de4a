.help { width: 48rem; max-width: calc(100vw - 1.5rem) }

header { display: flex; align-items: center; justify-content: space-between }
h3 { margin-top: 1.25rem }
p, ol { margin: 0.6rem 0; line-height: 1.6 }
b { padding: 0 0.35rem; border-radius: 3px; background: var(--fate); color: var(--on-fate); font-weight: 600 }
