main {
  display: grid;
  grid-template-columns: repeat(auto-fit, minmax(min(20rem, 100%), 1fr));
  place-content: center;
  align-items: center;
  gap: 2rem 4rem;
  max-width: 62rem;
  min-height: 100dvh;
  margin-inline: auto;
  padding: 2rem 1.25rem;
}

.headline { font: 500 clamp(2rem, 5vw, 3.2rem)/1.1 var(--font-book) }
ol { display: grid; gap: 1rem; margin-block: 0.75rem; padding: 0; list-style: none }
li { display: flex; gap: 0.9rem }
li :global(svg) { flex: none; width: 1.4rem; height: 1.4rem; color: var(--primary-text) }
