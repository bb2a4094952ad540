.awaited { margin: 0; padding: 0; list-style: none }

li {
  display: grid;
  grid-template-columns: auto minmax(0, 1fr) auto;
  align-items: start;
  gap: 0.75rem;
  margin: 0;
  padding-block: 0.8rem;
  overflow-wrap: anywhere;
}

li + li { border-top: 1px solid var(--border) }
li p { margin: 0 }
.obstacle { display: block }
