.history { padding: 0; list-style: none; color: var(--muted-foreground) }
li { position: relative; display: grid; margin: 0; padding-block-end: 0.75rem; padding-inline-start: 1.25rem; overflow-wrap: anywhere }
li > * { margin: 0 }
li small { color: var(--foreground); font-family: var(--font-mono, monospace) }
li :global(time) { margin: 0; font-size: 0.75rem }

/* Each entry has a dot, and a line down to the next. */
li::after { content: ""; position: absolute; top: 0.45rem; width: 7px; height: 7px; inset-inline-start: 0; border-radius: 50%; background: var(--input) }
li:not(:last-child)::before { content: ""; position: absolute; inset-block: 0.7rem -0.7rem; inset-inline-start: 3px; border-inline-start: 1px solid var(--border) }
