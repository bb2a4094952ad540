.panels { display: grid; grid-template-columns: minmax(0, 1fr); align-items: start; gap: 2rem 3rem }
@media (width >= 56rem) { .panels { grid-template-columns: minmax(0, 1fr) 25rem } }

.chapters { margin: 0; padding: 0; list-style: none }
.chapters li { margin: 0 }

.chapters a {
  display: grid;
  grid-template-columns: 1.8rem 1fr auto;
  align-items: center;
  gap: 0.5rem 0.75rem;
  margin-inline: -0.75rem;
  padding: 0.8rem 0.75rem;
  border-radius: var(--radius);
  color: inherit;
  text-decoration: none;
}

.chapters a:hover { background: var(--muted) }
.chapters h3 { margin: 0; font: 1.2rem var(--font-book) }
/* In the writer's list, a link shares its row with a handle. */
.sortable-chapters a { flex: 1; min-width: 0; margin-inline: 0; padding: 0.4rem 0.5rem }

.numeral { grid-row: span 2; color: var(--muted-foreground); font: 1.7rem var(--font-book) }
.tally { color: var(--muted-foreground); font-size: 0.875rem }
.progress { grid-column: 2 / -1 }
