.passage { display: grid; grid-template-columns: minmax(0, 1fr) 19rem; padding: 0 }
.body { padding: 1.4rem 1.75rem; align-content: start }
.place { color: var(--foreground) }

.margin {
  align-content: start;
  padding: 1.4rem 1.25rem;
  border-inline-start: 1px solid var(--border);
  font-size: 0.9rem;
}

@media (width < 52rem) {
  .passage { grid-template-columns: minmax(0, 1fr) }
  .body, .margin { padding: 1rem }
  .margin { border-inline-start: 0; border-top: 1px solid var(--border) }
}
