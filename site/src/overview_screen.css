.stats dt a { color: inherit; text-decoration: none }
.stats dt a:hover { text-decoration: underline }
.to-sort-out { padding-block-start: 0.75rem }

.first-steps {
  display: grid;
  grid-template-columns: repeat(auto-fit, minmax(14rem, 1fr));
  gap: 1rem;
  padding: 0;
  list-style: none;
}

.first-steps li { display: grid; align-content: start; gap: 0.5rem; margin: 0 }
.first-steps :global(svg) { width: 1.5rem; height: 1.5rem; color: var(--primary-text) }
.first-steps a { font-weight: 600 }
.first-steps p { margin: 0; color: var(--muted-foreground) }
