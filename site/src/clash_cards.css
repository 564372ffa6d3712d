.clashes {
  display: grid;
  grid-template-columns: repeat(auto-fill, minmax(min(100%, 25rem), 1fr));
  gap: 1rem;
}

.clash {
  display: flex;
  flex-direction: column;
  gap: 0.75rem;
  padding: 1rem;
  border: 1px solid var(--border);
  border-radius: var(--radius);
  background: var(--card);
}

h3 { display: flex; align-items: center; gap: 0.5rem; margin: 0; font-size: 1rem }
h3 :global(svg) { flex: none; color: var(--destructive) }

footer {
  display: block;
  margin-block-start: auto;
  padding-block-start: 0.625rem;
  border-block-start: 1px solid var(--border);
  color: var(--muted-foreground);
  font-size: 0.8125rem;
}

.ruled h3 :global(svg) { color: var(--primary-text) }
.ruled footer { margin-block-start: 0 }
