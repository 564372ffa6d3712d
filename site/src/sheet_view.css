.demands { display: grid; gap: 0.5rem; margin: 0; padding: 0; list-style: none }

/* The values get a column of their own, which widens for a long one. */
.demands > li {
  display: grid;
  grid-template-columns: fit-content(50%) minmax(0, 1fr);
  align-items: baseline;
  gap: 0.75rem;
  margin: 0;
}

.demands > li > span { min-width: 4rem }
.demands > li > div { display: grid; gap: 0.25rem; justify-items: start }
.clashing code.value { background: var(--destructive-fill); color: var(--destructive-foreground) }
.is-clash { font-weight: 600 }
.doubtful { display: grid; gap: 0.5rem }
.doubtful > * { margin: 0 }

.ruling { display: grid; gap: 0.25rem; margin-block-end: 0.625rem; color: var(--foreground); overflow-wrap: anywhere }
.ruling > * { margin: 0 }
.ruling small { color: var(--muted-foreground) }
.demands + .ruling { margin-block: 0.75rem 0 }

/* Neither of these reaches a player. */
.overruled code.value, .lapsed code.value { background: var(--muted); color: var(--muted-foreground) }
