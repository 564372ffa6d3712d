.planner { display: grid; grid-template-columns: 20rem minmax(0, 1fr); align-items: start; gap: 2rem }
section > header { display: flex; align-items: center; justify-content: space-between; gap: 1rem }
.stats { display: grid; grid-template-columns: repeat(3, 1fr) }
section { padding-block-start: 0.75rem }
.list > li { flex-wrap: nowrap }
.list button { flex: none }

.chooser {
  position: sticky;
  top: 1rem;
  display: flex;
  flex-direction: column;
  gap: 0.75rem;
  max-height: calc(100dvh - 9rem);
}

.chooser > * { margin-block: 0 }
.chooser input[type=search] { flex: none; width: 100%; max-width: none }
.chooser ul { margin-inline: -0.5rem; padding: 0; overflow-y: auto; list-style: none }
.chooser li { display: flex; align-items: center; gap: 0.5rem; margin-block: 2px; padding-inline: 0.5rem; border-radius: 6px }
.chooser li:has(:checked) { background: var(--selected) }
.chooser label { flex: 1; padding-block: 0.5rem; overflow-wrap: anywhere }
.freed { padding: 1rem; border: 0; border-radius: var(--radius); background: var(--success-soft) }

@media (width < 64rem) {
  .planner { grid-template-columns: minmax(0, 1fr) }
  .chooser { position: static; max-height: 20rem }
}
