.transport {
  display: flex;
  gap: 0.35rem;
  align-items: center;
  padding: 0.45rem 0.9rem;
  border-block: 1px solid var(--border);
}

.play { min-width: 5.5rem }
input { flex: 1; min-width: 0; margin-inline: 0.4rem }
select { width: auto; min-height: 0; height: 1.75rem; padding-block: 0; font-size: 0.8125rem }
