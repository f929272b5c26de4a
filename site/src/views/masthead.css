header {
  display: flex;
  flex-wrap: wrap;
  gap: 0.5rem;
  align-items: center;
  padding-bottom: 0.75rem;
  border-bottom: 1px solid var(--border);
}

h1 { font-size: 1.35rem }
p { flex: 1; margin: 0 0.5rem }
select { width: auto; max-width: min(20rem, 100%) }

@media (width < 1100px) {
  h1 { flex: 1 0 auto }
  p { display: none }
}
